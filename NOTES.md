# Notes

## Open questions about the spec
None.

## Rules that must always hold
1. Renaming, redrawing or erasing a bed never erases or moves the soil's history.
2. The history of a place has everything that was recorded on any part of its ground.
3. A place is recommended only if all of it is free, is clear of troubles that harm the crop, and has rested long enough from the crop's family.
4. Two plantings never share ground on the same day.
5. A berry bush stays until someone records it as removed.
6. Every aging strawberry row is on the schedule, and no two new rows are sent to the same ground.
7. A refused command, a crash or two people recording at once never loses what was recorded.
8. A new strawberry row is sent only to ground that is all free, clear of harmful troubles and fully rested on the day named.
9. No row waits past an August day on which it could have gone in, given what's promised to the rows above it.
10. Every place in a plan is all free, clear of harmful troubles and fully rested, counting the plan's other places as well as the records.
11. If no beds overlap, and `advise` offers the wishes places in a different bed each, every wish gets a place.
12. A plan is recorded whole, exactly as printed, or not at all.
13. Clearing changes nothing but plantings' ends, and never makes one later.
14. Clearing never changes what's recorded on ground outside the place.
15. Clearing the same place again, on the same day, changes nothing.
16. Clearing never ends a wintering crop before 1 July of its season.
17. Recording a trouble, a harvest or a cure never silently turns another planting, still to come, against the advice.
18. Every file that the program has written, now or before, still opens.

## Other rules
- Lengths go to the centimetre, and a plot is at most 10 km on a side. Rectangles that only touch don't overlap.
- One crop can go in on the day that another is cleared. Nothing can end on the day that it starts.
- Names ignore case and can't have commas. They're shown with their case folded, so Straße becomes strasse. Beds may overlap one another, as they're only names for ground.
- A bed's name means where it's drawn now, even in a record with an earlier date.
- The plot can't shrink past a bed or a record.
- An annual that's planted from October on, or a winter crop such as garlic from August on, belongs to the next year's season.
- A rest is counted by the date: ground that was cleared on 10 September 2023 has had a three-year rest on 10 September 2026.
- A rest that starts on 29 February ends on 1 March, unless that year has a leap day too.
- A planting against the advice is recorded, with a warning. An overlap is refused.
- Plantings can be recorded ahead. The advice keeps their ground free, and keeps relatives off it for a rest period before them.
- `trouble`, `remove` and `cure` warn, in order of number, of each other planting that goes in today or later and that their record rules out now but didn't before, even if something else already ruled it out. The planting whose own harvest is moved gets no warning. If an edit has taken the family of such a planting on that ground out of the file's rests, the command is refused until `rest --new` puts it back.
- A bush or a strawberry row can't be recorded as removed on a day that hasn't come.
- A planting is removed whole, so record separately the bushes or rows that may be dug out separately.
- `remove` and `cure` move a record's end to the day that `--on` gives, whether that's earlier or later, and a cure may be still to come. Without `--on` they refuse a record that ended before today, even if its end was only assumed.
- `clear` harvests each annual or winter crop that lies wholly in the place, went in before the day, still holds its ground on it, and isn't wintering. A crop that went in the year before its season is wintering until 1 July of that season. The day may be still to come, and it replaces a later end even if that was typed.
- Bushes and strawberry rows belong to no season, so `clear` never ends one (rule 5), or moves a removal that's already recorded.
- `clear` lists what it harvested, and then each planting that still holds any of the place on that day, both in order of number. Having nothing to clear isn't a refusal.
- A record that's struck out stays in the file and keeps its number, but isn't shown or counted.
- A changed rest period applies to all of the history. A crop's family and habit can't change while it's on record.
- A file is refused if a planting's crop isn't in its list of crops, or has another family or habit there, and the lowest such number is named. Struck records and tastes for manure don't count. If an edit lists a name twice, the first counts, as it does for every command.
- Only beds, and patches inside them, are ranked. Any rectangle on the plot can still be checked or planted.
- A trouble rules ground out for the families that it harms. Manure only changes the order of the places.
- Manure is fresh for a year from the day that it's spread. Ranking goes by the whole percent of a place that's under it, and a full tie goes by the bed's name.
- Blight, clubroot, potato-nematode, white-rot and wilt have usual families and durations. Any other trouble harms every family until it's cured, unless `--harms` or `--years` says otherwise.
- For a bed that's ruled out, the advice names the obstacle that lasts longest, or the oldest of equals. With `--size`, some patch may be ready before that one goes.
- `advise` ranks each crop on its own, so two may have the same best place. Ground is only reserved by recording a planting, and that goes for a plan's places and the strawberry schedule's too.
- A strawberry row is due in August of the year that it reaches the row life. Its replacement has the same size, running either way.
- A replacement goes in on the earliest August day on which some bed has a suitable patch that isn't promised to a row above it. That day is in the due year or a later one, and never before today. Ground that's ready on 31 August gets its row that day, and ground that's ready on 1 September waits for the next 1 August, whether a planting, a rest or a trouble held it up.
- An earlier day beats a better place. The places that suit on that day are ranked as usual, with manure judged on that day.
- The oldest rows choose first, and never give way so that a younger one fits. A row that gets no place, but would if nothing were promised to the rows above it, is told so. A recorded planting isn't a promise, and a row that only has to wait just gets its date and place.
- A row is replaced if a standing row descends from it by `--replaces`, through any number of rows, removed or not. A struck row breaks the chain. Of several, the one with the lowest number is named.
- The schedule never counts on a standing row being dug out, even one that has its replacement.
- A plan's wishes choose in the order typed, whatever their dates. A wish's list is what `advise` would rank for it if the places already given were recorded, and it gets no place only if that list is empty.
- To weigh a place, a wish supposes it given and goes through the later wishes in order, keeping each one that could have a different bed from those already kept. Only the beds' names count, even where beds overlap. Of two places, the better keeps the earliest wish on which they differ, and of equals the wish takes the highest on its list.
- A wish with no place blames the wishes above if `advise` would find it a place in the garden as recorded. Otherwise no bed suits it, even if there are no beds.
- A plan doesn't give way to the strawberry schedule. It warns of each advised replacement that would go in later or lose its place, and not of one that only moves. A wish for strawberries is an ordinary new row, which replaces none.
- `plan --record` numbers its plantings in the order typed. If any wish has no place it's refused, and names the first such wish's crop.
