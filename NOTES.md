# Notes

## Open questions about the spec
- **Is a rest counted in seasons or by the date?** By the date: ground that was cleared on 10 September 2023 has had a three-year rest on 10 September 2026. Counting seasons would put autumn garlic in the wrong year.
- **What if the family plants against the advice?** It's recorded, with a warning, since the memory has to hold what really grew. Only an overlap is refused.
- **Which places are ranked?** The beds, or patches inside them. The program doesn't know where the house and the paths are, so it never suggests ground outside a bed. Any rectangle on the plot can still be checked or planted.
- **What do manure and soil troubles do to the advice?** A trouble rules ground out for the families that it harms. Manure only changes the order of the places.

## Rules that must always hold
1. Renaming, redrawing or erasing a bed never erases or moves the soil's history.
2. The history of a place has everything that was recorded on any part of its ground.
3. A place is recommended only if all of it is free, is clear of troubles that harm the crop, and has rested long enough from the crop's family.
4. Two plantings never share ground on the same day.
5. A berry bush stays until someone records it as removed.
6. Every aging strawberry row is on the schedule, and no two new rows are sent to the same ground.
7. A refused command, a crash or two people recording at once never loses what was recorded.
