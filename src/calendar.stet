// Dates, and the years between them.

// No two dates are further apart than this.
pub type Years = Int where 0 <= it <= 9999
