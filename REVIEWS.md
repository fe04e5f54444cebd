# Reviews

## 2027-01-08, of 422d168: no bug found

### What was tried
All of it was on the built program.
- 1,600 random gardens, against a separate model written from NOTES.md that tries every square. They had dates on the edges of seasons, a leap day, rests of 0 to 3 years, overlapping beds and struck records. It compared `plant`'s refusals, `clear`, the ranking and its patches, the named obstacle, the strawberry schedule, `plan`, its warnings and `--record`. Nothing differed.
- README.md's three worked examples, the years 0 and 9999, a plot of 10 km, odd lengths and dates, names and notes with unusual Unicode or control characters, and several time zones.
- A file that's cut short, empty, doubled, piped in, reached through a link, or edited to hold a mistyped key or an overlap. Sixty commands at once, through three names for one file, lost nothing. Crashes and power cuts weren't tried.
- Size. Twenty wishes for patches take 0.5 s on thirty beds with thirty years of records, and a hundred take 12 s. Twenty take 16 s on test/size.sh's 12,000 records, where one bed covers the whole plot.

### For the owner to decide
Each of these follows the written rules, but could hurt a gardener. The most harmful comes first.

1. **From New Year on, `clear` harvests the garlic that's wintering in the bed.** After `plant garlic 0,0,2x2 --on 2026-10-01`, `clear 0,0,2x4 --on 2027-01-08` ends the garlic that day, and `check potato 0,0,2x2 --on 2027-05-10` then says yes. The ticket spares only a later year's season, and the garlic does get a `Recorded` line. But someone who tidies a bed in spring may expect it to be left, as it was in October. Should it be, until summer?
2. **A second `clear` can't correct a day that was too early.** After `plant potato 0,0,2x2 --on 2027-05-10` and `clear 0,0,2x2 --on 2027-06-20`, `clear 0,0,2x2 --on 2027-09-20` says only `Nothing to clear.` The rest still counts from June, until each crop is corrected with `remove --on`. The ticket asks for this, but a harvest that was recorded ahead can easily slip.
3. **An annual sown in September is taken to be gone at New Year.** After `plant parsley 5,5,1x1 --on 2026-09-01`, `check pea 5,5,1x1 --on 2027-01-08` says yes. So a crop that's left to winter needs `--until`, and the history shows an assumed end just like a recorded one.
4. **A file that has lost its whole `"records"` entry is read as a garden with no history.** With that entry deleted by hand, `advise potato` ranks a bed that has a currant bush on it, with no warning. README.md names this gap. Should a missing entry be refused?
5. **A plan can turn down a wish when both would fit.** With `bed draw a 0,0,4x1` and `manure 1,0,2x1 --on 2027-01-08`, `plan potato,2x1 cabbage,2x1 --on 2027-05-10` puts the potatoes in the middle, and the cabbage gets no place. README.md names this gap.
6. **The schedule can ask for a strawberry row that isn't needed.** If #2 replaces #1 and #3 replaces #2, and #2 is removed while #1 still stands, #1 is told to plant a replacement again.
7. **A row gets no place if the only room is its own ground.** With one 1x4 bed that the row fills, `strawberries` says "draw another bed", and not that digging the row out would free the bed after its rest. README.md names this gap.

## 2027-01-08, of afc93f4: no bug found

### What was tried
This looked where the review above didn't. All of it was on the built program.
- Crashes and a failing disk. `init`, `manure`, `clear` and `plan --record` were killed, or given an I/O error, a full disk or an interruption, at each system call of reading, saving and replying. In all 1,584 runs the file was the old one or the new one, no unsaved change was reported as saved, and the next command worked and left no stray file. Real power cuts and a second user's permissions weren't tried.
- A file that's replaced or deleted in the middle of a save, locked for 12 s, hard-linked, or given the program's own output. Also twenty `init`s at once, a garden in a folder inside another's, and a dozen more edits by hand.
- 400 random sessions of 80 commands, which mixed records with `resize`, `crop`, `rest`, `row-life`, `cure` and changes to beds. No refusal changed the file. `check` said yes to all 5,961 places that `advise` ranked, and all 140 scheduled rows could be planted with no warning. For 153 plans, `--record` printed the same plan, and its warnings matched the schedule afterwards.
- Repeated and misplaced options, extreme record numbers, decimal commas, and 175,000 Unicode names, none of which changed on a second save.
- Size. A schedule of 200 strawberry rows takes 0.7 s, and 44 wishes for patches in one field with thirty years of records take 2 s. Finding a 10x10 patch among 400 scattered heaps of fresh manure takes 15 s. See also case 6.

### For the owner to decide
None of these breaks a written rule, but each could hurt a gardener. The most harmful comes first.

1. **A new trouble doesn't warn of a planting that's recorded ahead on its ground.** After `plan cabbage --on 2027-05-10 --record` gives the cabbage the bed `gate`, `trouble clubroot gate` says only `Recorded`. Typed in the other order, `plant` would warn. Likewise, `remove --on` can move a harvest later and spoil the rest before a recorded relative, with no warning. Should they warn too?
2. **A slip in a record's number can't be undone.** If #1 is a currant bush, `remove 1` ends it today, and `advise potato` then ranks its bed first. No command takes an end away, or brings back a struck record. The way out is to strike the record and type it again, and once it's struck no command shows its note.
3. **Green manure that's dug in during the autumn isn't cleared.** After `plant rye well --on 2026-08-10`, `clear well --on 2026-10-20` leaves the rye, and the bed is ruled out for all of 2027 until someone uses `remove`. So is a bed of radishes that were sown on 2 October and cleared on 20 November. The ticket asks for this, and both get a `Left` line.
4. **Correcting a crop's name in the file gives wrong advice.** With a 2026 pea record's `"name"` changed by hand to `"potato"`, the history shows potatoes, but `check tomato` says yes for May 2027, since the record still has the pea's family. README.md names this gap. Should a record that disagrees with the list of crops be refused?
5. **A failed command may have been saved.** If the disk fails just after the file is replaced, the command exits with 3 and says only `"garden.json": the system reported an error`, though the change is there. Typing `plan potato --record` a second time then books a second bed.
6. **A plan with a wish for each of very many beds takes minutes.** With one bed for each square of a square-foot garden and no records, 64 wishes take 2 s, 128 take 34 s, and 192 take 205 s. That's far beyond the twenty wishes on thirty beds that were asked for, and the same 192 squares take 3 s as patches of six beds, so it isn't counted as a bug.
7. **A hard link becomes a separate garden at the first save.** After `ln garden.json h.json`, a record made through one name never shows through the other, and both hand out the same next number. Symbolic links are safe.
