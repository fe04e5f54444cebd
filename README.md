# Garden Bed Memory

`garden` remembers what grew on each patch of a country plot, and advises where this year's crops can go. Plantings, manure and soil troubles are dated rectangles on the ground, so their history stays put when the beds are redrawn.

Build it with `stet build`, and copy `tmp/main` to a folder on your PATH as `garden`. It keeps everything in `garden.json` in the current folder, or in the file that `--file` names.

## Using it

A rectangle is `X,Y,WIDTHxLENGTH`, in metres east and north of the plot's south-west corner. A place is a rectangle or a bed's name. Dates default to today, so in winter give `--on` the day that you mean to plant.

    garden init 20x30
    garden bed draw gate 0,0,2x4
    garden bed draw well 3,0,2x4
    garden bed draw fence 0,6,6x4
    garden rest nightshade 4

    garden plant potato gate --on 2024-05-10 --note Sineglazka
    garden plant strawberry 0,6,1x4 --on 2023-08-15
    garden plant currant 5,9,1x1 --on 2012-09-20
    garden manure well --on 2026-10-10
    garden trouble clubroot 2,6,2x2 --on 2025-08-01

    garden bed draw gate 1.5,0,1x4
    garden advise potato --on 2027-05-10

The gate bed has moved, but half of it is still on the old potato ground:

    Places for potato, 2027-05-10 to 2028-01-01:
      1.  well  3,0,2x4  100% freshly manured  no nightshade on record
    Ruled out:
      fence  taken by #3 currant at 5,9,1x1, from 2012-09-20, and 1 more
      gate   resting until 2029-01-01 after #1 potato at 0,0,2x4, 2024-05-10 to 2025-01-01

| To | Run |
|-|-|
| see what happened on some ground, with each record's number | `garden history gate` |
| judge a proposed bed, with all the reasons | `garden check cabbage 1,5,3x2 --on 2027-05-20` |
| find the best patch inside each bed | `garden advise cabbage carrot --size 1x3 --on 2027-05-20` |
| share out the beds for a season | `garden plan potato cabbage,1x3 --on 2027-05-10` |
| see when and where to replace each strawberry row | `garden strawberries` |
| record the new row | `garden plant strawberry 1,6,1x4 --on 2027-08-01 --replaces 2` |
| keep rows for other than four years | `garden row-life 3` |
| record a harvest, or a bush that was dug out | `garden remove 1 --on 2024-09-07` |
| record the harvest of a whole bed | `garden clear well --on 2027-09-20` |
| record that a trouble is over | `garden cure 5` |
| strike out a mistake | `garden strike 4` |
| list the crops and rest periods | `garden crops` |
| add a crop | `garden crop kale brassica --habit annual --manure likes` |
| add a kind of bush | `garden crop blackberry rose --habit perennial` |
| rename a bed | `garden bed rename gate bathhouse` |

`garden --help` lists every command. The exit code is 1 if a command is refused, 2 if it's mistyped, and 3 if the file, the time zone or the output fails. A closed pipe, as with `| head`, ends it quietly with 141.

Until you record its harvest, an annual is taken to hold its ground to the New Year after its season. Bushes and strawberries hold theirs until you remove them. Places that have rested are ranked by fresh manure, which some crops like and others dislike, and then by the longest rest. The built-in rest periods are only rules of thumb, so set your own.

A planting can be recorded ahead. If `garden trouble`, `garden remove` or `garden cure` then turns it against the advice, the change is saved with a warning, and the planting stays as it is:

    Warning: #1 cabbage at 0,0,2x2, 2027-05-10 to 2028-01-01, now goes against the advice:
      troubled by #2 clubroot (harms brassica) at 0,0,2x4, 2026-08-01 to 2033-08-01

`garden strawberries` gives each row's replacement the earliest August day with room, from the year that it's due, and records nothing. The oldest rows choose first, and a younger one is told if they've been promised all of its room. The schedule never counts on a standing row being dug out, even one that has its replacement. Recording the removal, with `garden remove`, frees the ground once it has rested.

## Planning a season

`garden plan` shares out the beds among your wishes. A wish is `CROP[,SIZE][,FROM[,UNTIL]]`. Without a size it wants a whole bed, and without FROM it starts on the `--on` day, or else today. In the garden above:

    garden plan cabbage potato,1x4 radish,1x2,2027-04-20,2027-06-01 tomato pumpkin,5x5 --on 2027-05-10

    Plan:
      1.  cabbage  well   3,0,2x4  2027-05-10 to 2028-01-01  100% freshly manured
      2.  potato   fence  1,6,1x4  2027-05-10 to 2028-01-01  0% freshly manured
      3.  radish   fence  2,8,1x2  2027-04-20 to 2027-06-01  0% freshly manured
    No place:
      4.  tomato   all its room is promised to the wishes above
      5.  pumpkin  no bed suits it

Wishes choose in the order typed, so put first what matters most. Each takes the place that best spares the wishes after it, and of equals the one that `advise` ranks highest. Patches can share a bed, one crop can follow another, and relatives keep their rest. But a wish only looks ahead to whether the later ones could have a different bed each, going by the beds' names. So a tight packing of patches, or of overlapping beds, can be missed.

A plan doesn't give way to the strawberry schedule, but warns of each replacement that would go in later or lose its place. Nothing is saved until you add `--record`, which makes every wish an ordinary planting, and is refused if any has no place.

## Clearing a bed

`garden clear` records the season's crops in a place as harvested, today or on the `--on` day, which may be still to come. That frees their ground, and its rest counts from then. In the garden above:

    garden plant carrot 2,8,2x2 --on 2027-05-01
    garden plant garlic 2,6,2x2 --on 2027-10-01
    garden clear fence --on 2027-10-20

    Recorded #6 carrot at 2,8,2x2, 2027-05-01 to 2027-10-20 (it was 2027-05-01 to 2028-01-01).
    Left #2 strawberry at 0,6,1x4, from 2023-08-15.
    Left #3 currant at 5,9,1x1, from 2012-09-20.
    Left #7 garlic at 2,6,2x2, 2027-10-01 to 2029-01-01.

It takes the crops that went in before that day and still stand on it, even if you typed a later end. It leaves bushes and strawberries, wintering crops, and any crop that reaches outside the place, and lists whatever still stands there. An annual that went in from October on, or a winter crop from August on, is wintering until 1 July of the next year. From that day on it's cleared like any other. To end something that was left, use `garden remove`.

## How far it's checked

Proved, for every garden:
- Renaming, redrawing or erasing a bed leaves every record as it was. Only `remove`, `cure`, `strike` and `clear` change a record, and the first three change just the one that they name.
- `remove` and `cure` change only a record's end, and move it later only to a date that was typed.
- Clearing ends just the annual and winter crops that lie wholly in the place, went in before the day, still stand on it, and aren't wintering. That day becomes their end. It lists as left just the plantings that still hold any of that ground.
- Clearing never ends an annual that went in from October on, or a winter crop that went in from August on, before 1 July of the next year.
- Clearing changes nothing but plantings' ends, and never makes one later. It never changes a bush, a strawberry row, or a record with any ground outside the place. Clearing the same place again, on the same day, changes nothing.
- No command drops a record from the garden that it saves, or changes what a record is of, its ground, its first day or its note.
- In every garden that's read or saved, each planting that isn't struck out has the family and habit of its crop in the list. So no command saves a file that would be refused for disagreeing with its crops.
- A place's history has every record that shares any ground with it, apart from those that were struck out.
- No two plantings share ground on any day.
- Every square centimetre of a recommended place is free for the crop's whole stay, is clear of troubles that harm it, and has had the gardener's full rest from its family. It also has time for that rest before any planting of the family that's recorded for later.
- Every bed that meets those conditions is ranked. Given a size, so is every bed that has such a patch anywhere in it, running either way.
- `trouble`, `remove` and `cure` find just the other plantings, from today on, that their record rules out now and didn't before. They turn no others against the advice, and `clear` turns none. That each one found is printed as a warning, in order of number, is only tested.
- A bush or a strawberry row is given no end but one that the gardener records, on a day that has come. Adding or changing a crop never guesses whether it's a bush.
- Every standing strawberry row is on the schedule once, oldest first. It counts as replaced just when a standing row descends from it by `--replaces`, through any rows that weren't struck out, and the one with the lowest number is named. A row that's recorded ahead counts as standing.
- A new row on the schedule is the old one's crop and size, lies in a bed, meets the conditions for a recommended place, and is never on another new row's ground. It goes in on an August day that hasn't passed, no earlier than the year that it's due.
- A new row gets the first such day with room that the rows above it have left, and has no place only if there's no such day up to the year 9999.
- A row with no place is given the true reason: the rows above were promised all its room, no bed will have room, or the calendar ends first.
- Every place in a plan is the whole bed or the patch that was wished for, and meets the conditions for a recommended place, counting the plan's other places as well as the records.
- A wish has no place only if the records and the wishes above leave it none. It's told that no bed suits it just when it would have none without those wishes.
- If no beds overlap, and the wishes have suitable places in a different bed each, every wish gets a place.
- Recording a plan adds one planting for each wish, in order, with the plan's crop, ground and days, or else adds nothing. Without `--record`, a plan saves nothing.

Where the proofs stop:
- They start once the crop, the place and the dates, including today's, have been worked out, and end before the answer is printed.
- They go by the ends that are on record, even assumed ones. An annual that stays past its assumed end doesn't hold its ground, unless you type a later one.
- They take each crop's family and habit, and each trouble's families, as the garden has them.
- They show that a command drops no record from what it saves. That its change reaches the file, and that a crash loses nothing, is only tested.
- A schedule or a plan can always be worked out if every bed is on the plot, and every crop and its family are known. That the commands keep the garden that way is only tested.

Only tested:
- The order of the ranking, the share of manured ground, that a bed's patch or a new row's place is the best one, and when an unharvested annual is taken to end. These are compared with slow models that try every square, with summer and winter crops, bushes, strawberries, troubles and cures.
- That a wish takes the place that best spares the later ones, and the highest of equals. This is compared with a slow model that tries every way to hand out the beds.
- A plan's warnings about strawberries, that `--record` accepts a plan in which every wish has a place, and the time that twenty wishes take on thirty beds.
- The built-in crops, rest periods and troubles, against a second list. That catches a slip, but doesn't show that they're good gardening.
- Reading the command line, what each option does, which obstacle is named for a bed, printing the answers, and saving. That includes reading the file back, crashes, power cuts, a failing disk, several commands at once, and a garden of 12,000 records.

Checked on every run: a file that can't be read as a garden, has lost its `"records"` entry, or was edited to hold overlapping plantings, is refused and left as it is. So is one in which a planting's crop isn't in the list of crops, or has another family or habit there. To correct a record's crop, `strike` it and `plant` it again. An edit that leaves a valid garden isn't noticed, even if it deletes the last records, or empties their list.
