# Reviews

## 2027-01-08, after exact numbers (a3f26c5)

**No bug found.** All of this was tried on the built page, in Chromium.

- 120 random plans, opened as files, agreed with a separate model of README.md's rules on the cost,
  the hours, the CSV, each year's drop-off rows, the budget's "It has exactly…" and how many numbers
  are warned of. They had ties, areas with no spots, unsuited species, numbers too large and too
  small, counts of the dead and held leftovers.
- Odd text in the Exactly field, a price and names. Leaving a half-typed entry for another control,
  by mouse, by touch and by Tab. Double clicks, Undo and "Bring it back".
- Two tabs, a killed browser, full storage, a file cut short and one with a byte-order mark.
- The mix at 360 px, and the widest order table as an A4 PDF, which loses no column.
- 300 areas of the largest size open in about a second. A cost that overflows gives no figure, as
  README.md says, and Undo brings the old plan back.

### For the owner to decide

README.md allows each of these, but they could hurt. Each starts from the example.

1. **Should an exact number ever be exceeded?** In Windy terrace, ask for exactly 50 Tōtara, and 20
   of each other species. It gets 88 Tōtara, and year 2 orders 96. With the others at 0 parts and no
   number, it gets 229, and orders 240. The page warns, but "the nursery has only 50" is one of your
   reasons for the field. The other choice is to leave the area out until its mix is mended.
2. **Should the CSV say when a number is missed?** In both of those cases it has the larger order
   and no warning, and it's what goes to the nursery. A sponsor's 24 Kōwhai also drop out of it
   without a word if Kōwhai is unticked for dry ground. It does warn of an area that's left out.
3. **Should a small number give way to a large one?** In Upper bank, ask for 24 Kōwhai and 1,000
   Mānuka. They get 23 and 377, with a warning for each, though the 24 could have been met.
4. **Should the offer of an unreadable plan outlast an edit?** Cut the browser's saved text short,
   reload, and flip Guards. The warning and its "Save it to a file" go. The text is still in the
   browser, but only a programmer can reach it.
5. **Should names that differ only in their inner spaces be refused?** Rename Upper bank to
   "Stream edge" with two spaces between the words. It's accepted, and two drop-off lists are then
   both headed "Stream edge".

## 2027-01-08, a second look (a9970e1)

**One bug found.** This looked where the review above didn't, on the built page in Chromium.

### The bug: scrolling on a phone changes the mix

- **Input.** Open the example on a touch screen 390 px wide, and choose Upper bank. Put a finger on
  the middle of Māhoe's slider, well away from its knob, and swipe straight up or down to scroll.
- **Right answer.** The page scrolls, and the plan stays as it was: Māhoe has 15 parts and 60 plants,
  and the cost is $8,491.87. SPEC.md has the coordinator choose the proportions, and TICKET.md says
  that the row must be easy to use on a phone.
- **What it did.** The page scrolls, and Māhoe also jumps to 50 parts and 148 plants, taken from the
  other species. The cost becomes $8,715.87, and that's saved. There's no warning, and the cost and
  Undo are off the screen. Undo mends it, but only until a reload. Each row's slider spans nearly
  half of the screen's width, so it's easy to land on one.

It was seen with Chromium's touch emulation, and not on a real phone. A swipe that starts off the
sliders changes nothing. A bare slider on an empty page jumps in the same way.

### What else was tried

- 2,700 random clicks and entries, in 18 runs over the screens and their forms. The Site, Species and
  Losses fields always showed what was saved. Undoing every step gave the example, and redoing them
  and reloading gave the same plan and budget.
- Ctrl+Z in a field, outside one and in a dialog. A slider's drag as one step of Undo.
- The species picker by keyboard, with macrons left off and unsuited species. Editing prices while
  the table is sorted by them. Odd sizes, spacings and percentages.
- A plan saved by an early version (f624aa4), from the browser and from a file. An edit in a tab that
  still runs the version before exact numbers, which doesn't erase one. Back, after another tab's edit.
- Blocked storage, which is warned of. Names like formulas, and with commas and quotes, in the CSV.
- PDFs in dark mode, with trays of 72 and 500, and of 260 species in 30 areas.
- At 320 px the top bar is 32 px too wide, which does no harm to the figures.

### For the owner to decide

The five questions above are still open. Each of these starts from the example too.

6. **Should a year that's been planted stay as it was?** A count never changes an earlier year, but
   other edits do, and later orders then rest on a year 1 that didn't happen. Neither of these warns.
   - Year 1's list for Windy terrace leaves 23 spots open for Tōtara. Count 10 Kānuka dead there, and
     then ask for exactly 50 Tōtara. Year 2's list brings 50 for those 23 spots, and the tally says
     that 69 Kānuka were planted, where year 1's list had 80.
   - Hold leftovers, so that year 1 keeps 16 Kānuka. If the nursery then moves to trays of 72, and
     you enter that, year 2 counts on 25 held plants and orders none. It needs 20, and you have 16.
7. **Should a suggested mix depend on the botanical name's exact text?** Change Kānuka's to "Kunzea
   ericoides". New exposed areas and "Use the suggested mix" then leave it out without a word, though
   it was 35 of their 100 parts. Or add "Mānuka (PB3)" for dry ground, with Mānuka's botanical name.
   A new dry area gets both, which is 40% mānuka in place of 25%. README.md doesn't mention this.
