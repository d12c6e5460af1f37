# Notes

## Open questions
- **Does a bare tree cast shade?** The spec only gives the months when trees have leaves. Out of
  leaf, the trunk casts shade and the branches don't. Real branches dim the light, so a winter bed
  under a tree gets less than the map says. One bed north of a 35 ft oak is called sunny with 8.7 h,
  and would get 4.2 h if the bare crown were solid. The alternative is to count some share of it.
- **Is the trellis part of a bed?** It is here: it stands along one side of a bed and slides with it.
- **Does low sun count?** Every step with the sun above the horizon counts in full, however weak.
- **Should changing the units keep the true lengths?** It keeps the cells, so a tape of 46 ft
  becomes 13.8 m, which is 22 cm short. The alternative is a cell of 30.48 cm, with untidy numbers.
- **Is a whole cell fine enough?** A yard typed as 10 m becomes 9.9 m, and anything drawn may be
  half a cell from where it stands. Smaller cells would be slower, and show less of the yard.
- **Should a near miss between sampled days be flagged?** In random yards, the worst day between
  them was up to 0.3 h dimmer. A bed that just meets its target is still called sunny.
- **Should there be a redo?** One `u` too many can't be taken back, and it's saved like any change.
- **Should the first form insist on a latitude?** Esc closes it, and leaves the yard at 40° N.
- **Must the zoomed out map work without color?** Under NO_COLOR, all of its cells look the same.

## Rules that must always hold
1. A bed is called sunny only if its dimmest cell meets its target on every sampled day of its season.
2. Where shadows overlap, I lose each time step only once.
3. Making something taller never adds sun anywhere.
4. Shadows fall where the real sun would put them, for my latitude and my north.
5. A suggested place is free to build on, and has the sun that it promises, with my trellis counted.
6. If I measure from the fence as the sheet says, the bed ends up where it is on the map.
7. My drawing is never lost or overwritten without a word.

## Other rules
**The sun**
- The sampled days are each month's 1st, 15th and last, with the 21st in place of the 15th in June
  and December. A day between them can be a little dimmer than any of them.
- A time step is 6 minutes of solar time. The sun counts as down within 0.06° of the horizon.
- A cell is lit if its center is, at ground level. A bed's own walls cast no shade.

**The yard**
- A cell is 1 ft or 30 cm, and typed lengths are rounded to whole cells. Changing the units keeps the
  cells, so it changes every length by 1.6%.
- A typed length is at most 500 cells and a height 1,000. The map ends 1,000 cells from the yard's corner.
- Months are names or numbers, and a run of them needs a dash or "to". A latitude is in decimal
  degrees. Anything else is refused, and never partly read.
- Everything lines up with the map's grid, and the ground is flat. North can point any way.
- A house or a fence is a solid block with a flat top, and a fence is drawn one cell thick.
- A tree is a trunk one cell thick, and an eight-sided crown from its lowest branches to its top.
  Making it taller leaves the lowest branches where they are. Typing a height below them brings
  them down to the ground.
- A trellis is a solid screen in the months when it's in leaf, and casts no shade in the others.
- The yard's form builds a fence just outside each edge, and those fences follow the edges when the
  yard is resized. A height typed there goes to all four, and builds any that's missing. It's
  refused if it would raise one side and lower another.

**Beds**
- A bed can slide anywhere, but while it's outside the yard or on a house, a fence, a trunk or another
  bed, it isn't called sunny and gets no measurements.
- The season's map uses the season of the bed that was last held or edited, or the first bed's if
  that one is gone. With no beds it's April to September, or October to March south of the equator.
  A bed's own cells show its own season.
- Up to three places are suggested, which don't overlap. They're ranked by the dimmest cell on the
  worst day, and then by how near they are to the bed. They keep the bed turned as it is, leave two
  cells to walk on between beds, and may be too shady if nowhere is bright enough. A place is passed
  over if its trellis would make another bed too shady, even one that it's shading already.
- A bed is measured once across the map and once down it, to the nearest fence that's straight out
  from it and not behind a house. If there's none, it's measured to the nearest house in the yard or
  edge of the yard. A tape may cross another bed, or pass a trunk.

**Saving**
- The yard's form opens at the start for as long as the plan is the untouched starting one.
- Undo goes back to when the program started, and takes back a whole slide at once.
- A change is saved within about 0.3 s, and before the next key that isn't an arrow, so a kill or a
  power cut can lose the very last one. What's in a form isn't part of the plan until the form is
  finished.
- A file that isn't a valid plan, or that something else has changed since it was read, is never
  overwritten. The screen says when the plan isn't saved, and on exit such a plan is printed as JSON.
  That includes a plan that was saved, if its file has since been replaced or removed.
- It exits with 0 after `q`, 130 after Ctrl-C, 1 if it can't read, save or draw, and 2 for a wrong option.
