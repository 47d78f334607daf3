# Reviews

## 2027-01-08, after exact numbers (a3f26c5)

**No bug found.** All of this was tried on the built page, in Chromium.

- 120 random plans, opened as files, agreed with a separate model of README.md's rules on the cost,
  the hours, the CSV, each year's drop-off rows, the budget's "It has exactly…" and how many numbers
  are warned of. They had ties, areas with no spots, unsuited species, numbers too large and too
  small, counts of the dead and held leftovers.
- Odd text in the Exactly field, a price and names. Leaving a half-typed entry for another control,
  by mouse, by touch and by Tab. Double clicks, Undo and "Bring it back".
- Two tabs, a killed browser, full storage, a file cut short and one with a byte-order mark.
- The mix at 360 px, and the widest order table as an A4 PDF, which loses no column.
- 300 areas of the largest size open in about a second. A cost that overflows gives no figure, as
  README.md says, and Undo brings the old plan back.

### For the owner to decide

README.md allows each of these, but they could hurt. Each starts from the example.

1. **Should an exact number ever be exceeded?** In Windy terrace, ask for exactly 50 Tōtara, and 20
   of each other species. It gets 88 Tōtara, and year 2 orders 96. With the others at 0 parts and no
   number, it gets 229, and orders 240. The page warns, but "the nursery has only 50" is one of your
   reasons for the field. The other choice is to leave the area out until its mix is mended.
2. **Should the CSV say when a number is missed?** In both of those cases it has the larger order
   and no warning, and it's what goes to the nursery. A sponsor's 24 Kōwhai also drop out of it
   without a word if Kōwhai is unticked for dry ground. It does warn of an area that's left out.
3. **Should a small number give way to a large one?** In Upper bank, ask for 24 Kōwhai and 1,000
   Mānuka. They get 23 and 377, with a warning for each, though the 24 could have been met.
4. **Should the offer of an unreadable plan outlast an edit?** Cut the browser's saved text short,
   reload, and flip Guards. The warning and its "Save it to a file" go. The text is still in the
   browser, but only a programmer can reach it.
5. **Should names that differ only in their inner spaces be refused?** Rename Upper bank to
   "Stream edge" with two spaces between the words. It's accepted, and two drop-off lists are then
   both headed "Stream edge".
