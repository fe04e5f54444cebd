# Notes

## Open questions about the spec
None.

## Rules that must always hold
1. The history of a place has everything that was recorded on any part of its ground. Renaming, redrawing or erasing a bed never erases or moves it.
2. A place is advised, scheduled or planned only if all of it is free, is clear of troubles that harm the crop, and has rested long enough from the crop's family, on the days named. A plan counts its other places as well as the records.
3. Two plantings never share ground on the same day.
4. A berry bush stays until someone records it as removed.
5. Every aging strawberry row is on the schedule, and no two new rows are sent to the same ground. No row waits past an August day on which it could have gone in, given what's promised to the rows above it.
6. If no beds overlap, and `advise` offers the wishes places in a different bed each, every wish gets a place.
7. A plan is recorded whole, exactly as printed, or not at all.
8. Clearing only makes plantings' ends earlier. It never changes what's recorded on ground outside the place, or ends a wintering crop before 1 July of its season. Doing it again for the same day changes nothing.
9. Recording a trouble, a harvest or a cure never silently turns another planting, still to come, against the advice.
10. A refused command, a crash or two people recording at once never loses what was recorded.
11. Every file that the program has written, now or before, still opens.

## Other rules
These are the ones that neither SPEC.md nor README.md gives.

### Ground, names and dates
- Lengths go to the centimetre, and a plot is at most 10 km on a side. It can't shrink past a bed or a record. Rectangles that only touch don't overlap.
- Beds may overlap one another. A bed's name means where it's drawn now, even in a record with an earlier date.
- Names ignore case and can't have commas. They're shown with their case folded, so Straße becomes strasse.
- One crop can go in on the day that another is cleared. Nothing can end on the day that it starts.
- A rest is counted by the date: ground that was cleared on 10 September 2023 has had a three-year rest on 10 September 2026. One that starts on 29 February ends on 1 March, unless that year has a leap day too.
- A changed rest period applies to all of the history. A crop's family and habit can't change while it's on record.

### Records
- A planting is removed whole, so record separately the bushes or rows that may be dug out separately.
- `remove` and `cure` move a record's end to the day that `--on` gives, whether that's earlier or later, and a cure may be still to come. Without `--on` they refuse a record that ended before today, even if its end was only assumed.
- `trouble`, `remove` and `cure` warn, in order of number, of each other planting that goes in today or later and that their record newly rules out, even if something else already did. They need the rest of each such planting's family on that ground, so they're refused if the file has lost it.
- `clear` lists what it harvested, and then what it left, both in order of number. Having nothing to clear isn't a refusal.
- Blight, clubroot, potato-nematode, white-rot and wilt have usual families and durations. Any other trouble harms every family until it's cured, unless `--harms` or `--years` says otherwise.
- A record that's struck out stays in the file and keeps its number, but isn't shown or counted.
- When a file's plantings disagree with its crops, the lowest such number is named. Struck records and tastes for manure don't count. If an edit lists a crop's name twice, the first counts.

### Advice
- Only beds, and patches inside them, are ranked. A patch may run either way. Any rectangle on the plot can still be checked or planted.
- Manure is fresh for a year from the day that it's spread, and never rules a place out. Ranking goes by the whole percent of a place that's under it, and a full tie goes by the bed's name.
- For a bed that's ruled out, the advice names the obstacle that lasts longest, or the oldest of equals. With `--size`, some patch may be ready before that one goes.
- `advise` ranks each crop on its own, so two may have the same best place. Only a recorded planting reserves ground.

### Strawberries
- A row is due in August of the year that it reaches the row life. Its replacement may run either way.
- Ground that's ready on 31 August gets its row that day, and ground that's ready on 1 September waits for the next 1 August, whatever held it up. A row can wait until the year 9999.
- An earlier day beats a better place. The places that suit on that day are ranked as usual, with manure judged on that day.
- An older row never gives way so that a younger one fits. A row with no place blames the rows above only if it would have one without their promised places.
- A row descends from another by `--replaces`, through any number of rows, removed or not, but not through a struck one. A row that's recorded ahead counts as standing. Of several standing descendants, the one with the lowest number is named.

### Plans
- A wish's list is what `advise` would rank for it if the places above it were recorded. The wishes' dates don't change the order in which they choose.
- To weigh a place, a wish supposes it given and goes through the later wishes in order, keeping each one that could have a different bed from those already kept. Of two places, the better keeps the earliest wish on which they differ.
- A wish with no place blames the wishes above if `advise` would find it a place in the garden as recorded. Otherwise no bed suits it, even if there are no beds.
- A plan doesn't warn of a strawberry replacement that only moves. A wish for strawberries is an ordinary new row, which replaces none.
- `plan --record` numbers its plantings in the order typed. If it's refused for want of a place, it names the first such wish's crop.
