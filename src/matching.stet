// Works out which wishes could all have different beds, given the list of beds that suit each.
import ./name { Name }

// Goes through the wishes in order, and keeps each one if it and those already kept could all have
// different beds from their lists.
pub fn kept(lists: [List<Name>]) -> List<Bool> {
  var held: List<Name?> = List.filled(lists.size, none)
  for wish in 0..lists.size {
    var tried = Set<Name>()
    _ = find_bed(lists, wish, edit held, edit tried)
  }

  held.map(bed => bed is not none)
}

// Gives the wish a bed that hasn't been tried, moving that bed's holder to another if it has to.
// This is the usual search for an augmenting path. Nobody who holds a bed is left without one.
fn find_bed(lists: [List<Name>], wish: Int, edit held: List<Name?>, edit tried: Set<Name>) -> Bool {
  for bed in lists[wish] {
    if tried.has(bed) { continue }
    tried.add(bed)
    if held.find(bed) is some(holder) and not find_bed(lists, holder, edit held, edit tried) {
      continue
    }

    held[wish] = bed
    return true
  }

  false
}
