# Notes

## Open questions about the spec
- **Is a rest counted in seasons or by the date?** By the date: ground that was cleared on 10 September 2023 has had a three-year rest on 10 September 2026. Counting seasons would put autumn garlic in the wrong year.
- **What if the family plants against the advice?** It's recorded, with a warning, since the memory has to hold what really grew. Only an overlap is refused.
- **Which places are ranked?** The beds, or patches inside them. The program doesn't know where the house and the paths are, so it never suggests ground outside a bed. Any rectangle on the plot can still be checked or planted.
- **Should a new strawberry row wait a year for ground that's ready in mid-August?** It does now. Each August is judged on the 1st, or today once it has begun, so ground that has rested on 15 August 2031 is scheduled for 1 August 2032. Garlic that's lifted on 2 August costs a year too. The alternative is any day in August.
- **Should the schedule count on old rows being dug out?** It doesn't, however old they are. So a garden that swaps between two beds is told to draw a third, until the old row is recorded as removed. The alternative is to assume a day for that, and a rest after it.
- **Should an older row give way so that a younger one fits?** It doesn't. A short row may take the only bed that a long one fits, which is then told to draw another. The alternative is to place as many rows as possible, on ground that may be second best.
- **What do manure and soil troubles do to the advice?** A trouble rules ground out for the families that it harms. Manure only changes the order of the places.

## Rules that must always hold
1. Renaming, redrawing or erasing a bed never erases or moves the soil's history.
2. The history of a place has everything that was recorded on any part of its ground.
3. A place is recommended only if all of it is free, is clear of troubles that harm the crop, and has rested long enough from the crop's family.
4. Two plantings never share ground on the same day.
5. A berry bush stays until someone records it as removed.
6. Every aging strawberry row is on the schedule, and no two new rows are sent to the same ground.
7. A refused command, a crash or two people recording at once never loses what was recorded.

## Other rules
- Lengths go to the centimetre, and a plot is at most 10 km on a side. Rectangles that only touch don't overlap.
- One crop can go in on the day that another is cleared. Nothing can end on the day that it starts.
- Names ignore case and can't have commas. They're shown with their case folded, so Straße becomes strasse. Beds may overlap one another, as they're only names for ground.
- A bed's name means where it's drawn now, even in a record with an earlier date.
- The plot can't shrink past a bed or a record.
- An annual that's planted from October on, or a winter crop such as garlic from August on, belongs to the next year's season.
- A rest that starts on 29 February ends on 1 March, unless that year has a leap day too.
- Plantings can be recorded ahead. The advice keeps their ground free, and keeps relatives off it for a rest period before them.
- A bush or a strawberry row can't be recorded as removed on a day that hasn't come.
- A planting is removed whole, so record separately the bushes or rows that may be dug out separately.
- `remove` and `cure` move a record's end to the day that `--on` gives, whether that's earlier or later, and a cure may be still to come. Without `--on` they refuse a record that ended before today, even if its end was only assumed.
- A record that's struck out stays in the file and keeps its number, but isn't shown or counted.
- A changed rest period applies to all of the history. A crop's family and habit can't change while it's on record.
- Manure is fresh for a year from the day that it's spread. Ranking goes by the whole percent of a place that's under it, and a full tie goes by the bed's name.
- Blight, clubroot, potato-nematode, white-rot and wilt have usual families and durations. Any other trouble harms every family until it's cured, unless `--harms` or `--years` says otherwise.
- For a bed that's ruled out, the advice names the obstacle that lasts longest, or the oldest of equals. With `--size`, some patch may be ready before that one goes.
- Each crop is ranked on its own, so two may have the same best place. Ground is only reserved by recording a planting, and that goes for the strawberry schedule's places too.
- A strawberry row is due in August of the year that it reaches the row life. Its replacement has the same size, running either way, and goes in the first August from then on with room on the 1st, or today once August has begun. The oldest rows choose first.
