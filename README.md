# Garden Bed Memory

`garden` remembers what grew on each patch of a country plot, and advises where this year's crops can go. Plantings, manure and soil troubles are dated rectangles on the ground, so their history stays put when the beds are redrawn.

Build it with `stet build`, and copy `tmp/main` to a folder on your PATH as `garden`. It keeps everything in `garden.json` in the current folder, or in the file that `--file` names.

## Finding a place for a crop

A rectangle is `X,Y,WIDTHxLENGTH`, in metres east and north of the plot's south-west corner. A place is a rectangle or a bed's name. Dates default to today, so in winter give `--on` the day that you mean to plant.

In an empty folder, these commands draw three beds, record some of their past, move one of them, and ask where potatoes can go:

    garden init 20x30
    garden bed draw gate 0,0,2x4
    garden bed draw well 3,0,2x4
    garden bed draw fence 0,6,6x4
    garden rest nightshade 4

    garden plant potato gate --on 2024-05-10 --note Sineglazka
    garden plant strawberry 0,6,1x4 --on 2023-08-15
    garden plant currant 5,9,1x1 --on 2012-09-20
    garden manure well --on 2026-10-10
    garden trouble clubroot 2,6,2x2 --on 2025-08-01

    garden bed draw gate 1.5,0,1x4
    garden advise potato --on 2027-05-10

The gate bed has moved, but half of it is still on the old potato ground:

    Places for potato, 2027-05-10 to 2028-01-01:
      1.  well  3,0,2x4  100% freshly manured  no nightshade on record
    Ruled out:
      fence  taken by #3 currant at 5,9,1x1, from 2012-09-20, and 1 more
      gate   resting until 2029-01-01 after #1 potato at 0,0,2x4, 2024-05-10 to 2025-01-01

Places that are free, healthy and rested are ranked by fresh manure, which some crops like and others dislike, and then by the longest rest. The built-in rest periods are only rules of thumb, so set your own.

Until you record its harvest, an annual is taken to hold its ground to the New Year after its season. One that goes in from October on, or a winter crop such as garlic from August on, belongs to the next year's season. Bushes and strawberries hold their ground until you remove them.

## Other commands

| To | Run |
|-|-|
| see what happened on some ground, with each record's number | `garden history gate` |
| judge a proposed bed, with all the reasons | `garden check cabbage 1,5,3x2 --on 2027-05-20` |
| find the best patch inside each bed | `garden advise cabbage carrot --size 1x3 --on 2027-05-20` |
| share out the beds for a season | `garden plan potato cabbage,1x3 --on 2027-05-10` |
| see when and where to replace each strawberry row | `garden strawberries` |
| record the new row | `garden plant strawberry 1,6,1x4 --on 2027-08-01 --replaces 2` |
| keep rows for other than four years | `garden row-life 3` |
| record a harvest, or a bush that was dug out | `garden remove 1 --on 2024-09-07` |
| record the harvest of a whole bed | `garden clear well --on 2027-09-20` |
| record that a trouble is over | `garden cure 5` |
| strike out a mistake | `garden strike 4` |
| list the crops and rest periods | `garden crops` |
| add a crop | `garden crop kale brassica --habit annual --manure likes` |
| add a kind of bush | `garden crop blackberry rose --habit perennial` |
| rename a bed | `garden bed rename gate bathhouse` |

`garden --help` lists every command. The exit code is 1 if a command is refused, 2 if it's mistyped, and 3 if the file, the time zone or the output fails. A closed pipe, as with `| head`, ends it quietly with 141.

A planting that goes against the advice is recorded with a warning, but one that overlaps another is refused. A planting can also be recorded ahead. If `garden trouble`, `garden remove` or `garden cure` then turns it against the advice, the change is saved and the planting stays as it is, with a warning like this one:

    Warning: #1 cabbage at 0,0,2x2, 2027-05-10 to 2028-01-01, now goes against the advice:
      troubled by #2 clubroot (harms brassica) at 0,0,2x4, 2026-08-01 to 2033-08-01

## Replacing strawberry rows

`garden strawberries` gives each row's replacement the earliest August day with room, from the year that it's due, and records nothing. The oldest rows choose first, and a younger one is told if they've been promised all of its room. The schedule never counts on a standing row being dug out, even one that has its replacement. Recording the removal, with `garden remove`, frees the ground once it has rested.

## Planning a season

`garden plan` shares out the beds among your wishes. A wish is `CROP[,SIZE][,FROM[,UNTIL]]`. Without a size it wants a whole bed, and without FROM it starts on the `--on` day, or else today. In the garden above:

    garden plan cabbage potato,1x4 radish,1x2,2027-04-20,2027-06-01 tomato pumpkin,5x5 --on 2027-05-10

    Plan:
      1.  cabbage  well   3,0,2x4  2027-05-10 to 2028-01-01  100% freshly manured
      2.  potato   fence  1,6,1x4  2027-05-10 to 2028-01-01  0% freshly manured
      3.  radish   fence  2,8,1x2  2027-04-20 to 2027-06-01  0% freshly manured
    No place:
      4.  tomato   all its room is promised to the wishes above
      5.  pumpkin  no bed suits it

Wishes choose in the order typed, so put first what matters most. Each takes the place that best spares the wishes after it, and of equals the one that `advise` ranks highest. Patches can share a bed, one crop can follow another, and relatives keep their rest. But a wish only looks ahead to whether the later ones could have a different bed each, going by the beds' names. So a tight packing of patches, or of overlapping beds, can be missed.

A plan doesn't give way to the strawberry schedule, but warns of each replacement that would go in later or lose its place. Nothing is saved until you add `--record`, which makes every wish an ordinary planting, and is refused if any has no place.

## Clearing a bed

`garden clear` records the season's crops in a place as harvested, today or on the `--on` day, which may be still to come. That frees their ground, and its rest counts from then. In the garden above:

    garden plant carrot 2,8,2x2 --on 2027-05-01
    garden plant garlic 2,6,2x2 --on 2027-10-01
    garden clear fence --on 2027-10-20

    Recorded #6 carrot at 2,8,2x2, 2027-05-01 to 2027-10-20 (it was 2027-05-01 to 2028-01-01).
    Left #2 strawberry at 0,6,1x4, from 2023-08-15.
    Left #3 currant at 5,9,1x1, from 2012-09-20.
    Left #7 garlic at 2,6,2x2, 2027-10-01 to 2029-01-01.

It takes the crops that went in before that day and still stand on it, even if you typed a later end. It leaves bushes and strawberries, wintering crops, and any crop that reaches outside the place, and lists whatever still stands there. A crop that went in the year before its season is wintering until 1 July of that season, and from that day on it's cleared like any other. To end something that was left, use `garden remove`.

Green manure that's dug in during the autumn, such as rye sown in August, counts as wintering. So `clear` leaves it, and you have to use `remove`.

## When something goes wrong

- Nothing undoes a `strike`, or makes a removed bush stand again. After such a slip, record it anew. For the bush, strike out its old record first.
- A second `clear` can't move a harvest later, but `remove --on` can.
- To correct a record's crop, `strike` it and `plant` it again.
- After exit code 3 from a failing disk, the change may have been saved. Look before you type it again.

The file is checked each time that it's read. It's refused, and left as it is, if it can't be read as a garden, has lost its `"records"` entry or holds overlapping plantings. So is one in which a planting's crop isn't in the list of crops, or has another family or habit there.

An edit that leaves a valid garden isn't noticed, even if it deletes the last records or empties their list. A file that has lost its `"row_life"` entry reads as four years. If a family is missing from the file's rests, a command that needs its rest is refused until `garden rest --new` puts it back.

## What is proved, and what is only tested

What's proved holds for every garden. What's tested has been tried on examples, and often on random gardens against a slow model.

### The soil's history is kept

- It's proved that changing a bed changes no record, and that a place's history has every record on any of its ground that isn't struck out.
- It's proved that no command drops a record, or changes more than its end or whether it's struck out. Only `remove`, `cure`, `strike` and `clear` change records, and only those that they name by number or by ground. An end moves later only to a date that was typed.
- It's proved that no command saves a garden whose plantings disagree with its list of crops.
- That a change reaches the file and reads back is only tested. The tests include crashes, power cuts, a failing disk, several commands at once and 12,000 records.

### A recommended place is safe

- It's proved that plantings never overlap, and that a bush or a strawberry row stays until you record its removal, on a day that has come. A new crop is never guessed to be an annual or a bush.
- It's proved that all of a recommended place is free, is clear of harmful troubles, and has its full rest from the crop's family, both before the crop and after it. Every bed with such a place is ranked.
- It's proved that `trouble`, `remove` and `cure` find every other planting to come that they newly rule out, and that `clear` rules out none. That they warn of just those is only tested.
- The order of the ranking, the share of manure, the choice of the best patch, the obstacle that's named and a crop's assumed end are only tested.

### Clearing takes only what it should

- It's proved that `clear` ends just the crops that are described above, on the day given, and finds just what's left standing. It never touches a bush, a strawberry row, a wintering crop or ground outside the place.
- It's proved that clearing never makes an end later, and that doing it again for the same day changes nothing.

### Every strawberry row is looked after

- It's proved that every standing row is on the schedule once, oldest first, and counts as replaced just when a standing row descends from it.
- It's proved that a new row is the old one's crop and size, and gets a safe place in a bed, apart from the other new rows. It gets the first August day with room that the rows above have left, from the year that it's due and never in the past. A row with no place is told the true reason.
- That a new row gets the best place on its day is only tested.

### A plan is safe, and is recorded whole

- It's proved that each place is the bed or patch that was wished for, and is safe, counting the plan's other places. A wish goes without only if the records and the wishes above leave it no room, and is told the true reason.
- It's proved that every wish gets a place if no beds overlap and the wishes could have a different bed each.
- It's proved that `--record` adds exactly the plan's plantings or none, and that without it nothing is saved.
- That a wish best spares the later ones, the warnings about strawberries, that `--record` accepts a complete plan, and the speed of twenty wishes on thirty beds are only tested.

### Where the proofs stop

- They start once the crop, the place and the dates, including today's, are worked out, and end before the answer is printed. Reading the command line and printing are only tested.
- They go by the ends that are on record, even assumed ones. An annual that stays past its assumed end doesn't hold its ground, unless you type a later one.
- They take the crops, rest periods and troubles as the garden has them. The built-in ones are tested against a second list, which catches a slip but doesn't show that they're good gardening.
- A schedule or a plan can always be worked out if every bed is on the plot, and every crop and its family are known. That the commands keep the garden that way is only tested.
