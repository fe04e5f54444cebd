# Reviews

## 2027-01-08, of 422d168: no bug found

### What was tried
All of it was on the built program.
- 1,600 random gardens, against a separate model written from NOTES.md that tries every square. They had dates on the edges of seasons, a leap day, rests of 0 to 3 years, overlapping beds and struck records. It compared `plant`'s refusals, `clear`, the ranking and its patches, the named obstacle, the strawberry schedule, `plan`, its warnings and `--record`. Nothing differed.
- README.md's three worked examples, the years 0 and 9999, a plot of 10 km, odd lengths and dates, names and notes with unusual Unicode or control characters, and several time zones.
- A file that's cut short, empty, doubled, piped in, reached through a link, or edited to hold a mistyped key or an overlap. Sixty commands at once, through three names for one file, lost nothing. Crashes and power cuts weren't tried.
- Size. Twenty wishes for patches take 0.5 s on thirty beds with thirty years of records, and a hundred take 12 s. Twenty take 16 s on test/size.sh's 12,000 records, where one bed covers the whole plot.

### For the owner to decide
Each of these follows the written rules, but could hurt a gardener. The most harmful comes first.

1. **From New Year on, `clear` harvests the garlic that's wintering in the bed.** After `plant garlic 0,0,2x2 --on 2026-10-01`, `clear 0,0,2x4 --on 2027-01-08` ends the garlic that day, and `check potato 0,0,2x2 --on 2027-05-10` then says yes. The ticket spares only a later year's season, and the garlic does get a `Recorded` line. But someone who tidies a bed in spring may expect it to be left, as it was in October. Should it be, until summer?
2. **A second `clear` can't correct a day that was too early.** After `plant potato 0,0,2x2 --on 2027-05-10` and `clear 0,0,2x2 --on 2027-06-20`, `clear 0,0,2x2 --on 2027-09-20` says only `Nothing to clear.` The rest still counts from June, until each crop is corrected with `remove --on`. The ticket asks for this, but a harvest that was recorded ahead can easily slip.
3. **An annual sown in September is taken to be gone at New Year.** After `plant parsley 5,5,1x1 --on 2026-09-01`, `check pea 5,5,1x1 --on 2027-01-08` says yes. So a crop that's left to winter needs `--until`, and the history shows an assumed end just like a recorded one.
4. **A file that has lost its whole `"records"` entry is read as a garden with no history.** With that entry deleted by hand, `advise potato` ranks a bed that has a currant bush on it, with no warning. README.md names this gap. Should a missing entry be refused?
5. **A plan can turn down a wish when both would fit.** With `bed draw a 0,0,4x1` and `manure 1,0,2x1 --on 2027-01-08`, `plan potato,2x1 cabbage,2x1 --on 2027-05-10` puts the potatoes in the middle, and the cabbage gets no place. README.md names this gap.
6. **The schedule can ask for a strawberry row that isn't needed.** If #2 replaces #1 and #3 replaces #2, and #2 is removed while #1 still stands, #1 is told to plant a replacement again.
7. **A row gets no place if the only room is its own ground.** With one 1x4 bed that the row fills, `strawberries` says "draw another bed", and not that digging the row out would free the bed after its rest. README.md names this gap.
