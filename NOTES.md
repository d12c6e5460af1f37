# Notes

## Rules that must always hold
1. A bed is called sunny only if its dimmest cell meets its target on every sampled day of its season.
2. Where shadows overlap, I lose each time step only once.
3. Making something taller never adds sun anywhere.
4. Shadows fall where the real sun would put them, for my latitude and my north.
5. A suggested place is free to build on, and has the sun that it promises, with my trellis counted, in
   my plan as it then stands.
6. If I measure from the fence as the sheet says, the bed ends up where it is on the map.
7. My drawing is never lost or overwritten without a word.
8. Arranging never moves or turns a built bed, or makes a sunny built bed too shady.
9. A layout that I take is allowed and better than the one I had, and each bed gets the hours and
   verdict that the proposal showed.
10. A bed that I keep ends up exactly where I had it, facing the same way.
11. Keeping a bed never moves another, and my plan doesn't change until I press Enter.
12. The yard's form treats every piece of my fence alike, and never leaves one behind or builds a
    second along it.

## Other rules
**The sun**
- The sampled days are each month's 1st, 15th and last, with the 21st in place of the 15th in June
  and December.
- A time step is 6 minutes of solar time. The sun counts as down within 0.06° of the horizon.
- A cell is lit if its center is, at ground level. A bed's own walls cast no shade.

**The yard**
- A typed length is at most 500 cells and a height 1,000. The map ends 1,000 cells from the yard's corner.
- Months are names or numbers, and a run of them needs a dash or "to". A latitude is in decimal
  degrees. Anything else is refused, and never partly read.
- Ctrl-H is Backspace everywhere. In a form, either erases the last character that was typed.
- Everything lines up with the map's grid, and the ground is flat. North can point any way.
- A house or a fence is a solid block with a flat top, and a fence is drawn one cell thick.
- A tree is a trunk one cell thick, and an eight-sided crown from its lowest branches to its top.
  Making it taller leaves the lowest branches where they are. Typing a height below them brings
  them down to the ground.
- A trellis is part of its bed, and slides and turns with it. It's a solid screen in the months when
  it's in leaf, and casts no shade in the others.
- When a bed's season changes, a trellis whose months were the same as the old season takes the new one.
  Any other keeps its own. The sheet gives a trellis's months where they differ from the season. Two
  whole years, such as Jan-Dec and Apr-Mar, are the same months.
- README.md says which fences are pieces of the yard's fence. When an edge moves, its pieces go with it.
  When it gets longer or shorter, an end that's in a corner goes with that corner, and other ends stay.
  A corner is the cell diagonally outside the yard's, where the form ends the sides that it builds.
- A size that would leave a piece with nothing beside the yard is refused, naming that piece. So is one
  that would make a piece shorter than it's thick, as it would stop being a piece and be left behind.
- A height typed in the yard's form goes to every piece, and 0 removes them all. It builds only a side
  that has no piece. It's refused if it would raise one piece and lower another.
- The form shows a height only if every side has a piece and all are that tall. It shows "none" if there
  are no pieces, and otherwise "varies".
- Each value in a form takes effect as its row is left. So a fence that a new size brings against the
  edge is a piece from then on, and an end that it brings into a corner follows that corner.

**Beds**
- A bed can slide anywhere, but while it's outside the yard or on a house, a fence, a trunk or another
  bed, it isn't called sunny and gets no measurements.
- The season's map uses the season of the bed that was last held or edited, or the first bed's if
  that one is gone. With no beds it's April to September, or October to March south of the equator.
  A bed's own cells show its own season.
- Up to three places are suggested, which don't overlap. They're ranked by the dimmest cell on the
  worst day, and then by how near they are to the bed. They keep the bed turned as it is, leave two
  cells to walk on between beds, and may be too shady if nowhere is bright enough. A place is passed
  over if its trellis would make another bed too shady, even one that it's shading already.
- Keys that follow `s` wait up to half a second for its places. After that the screen says that it's
  searching, and only the keys that change the view, `?`, Esc, `q` and Ctrl-C work. The last three take
  under a second. A stopped search changes nothing, so a bed that was held still is.
- `s` takes under ten seconds for twenty 20 by 4 ft beds, one with a trellis, in the largest yard with a
  row of fifty trees.
- A bed is measured once across the map and once down it, to the nearest fence that's straight out
  from it and not behind a house. If there's none, it's measured to the nearest house in the yard or
  edge of the yard. A tape may cross another bed, or pass a trunk.
- A fence that's exactly as near as a house's wall isn't behind that house. The order in which things
  were drawn never changes a distance, or the side that it's taken from. Of two fences that are equally
  near on one side, the sheet names the one that was drawn first.
- A bed isn't built until its form says so, and nor is one in an older plan. The list of beds and the
  sheet mark a built bed. It can still be slid, turned and edited, but `s` only says that it's built.

**Arranging**
- `a` may move each unbuilt bed, and turn it as `r` does. A layout is allowed if every unbuilt bed is
  in the yard, on top of nothing and two cells clear of every other bed, and every built bed that's
  sunny now stays sunny.
- Layouts are compared over all beds, built or not, with every trellis counted. A bed's hours are
  its dimmest cell's on its season's worst day, or 0 if it's outside the yard or on top of something.
  The first of these that differs decides: fewer beds outside the yard or on top of something, more
  sunny beds, fewer hours short of the targets in all, and more hours in all.
- It proposes only an allowed layout that's better than the present one. Moving and turning just one
  bed of the proposal while no bed is kept, or of the present layout if it proposes none, never gives
  a better allowed layout. Among equal layouts it leans to the one that moves the beds least. The
  same plan always gives the same proposal, with no bed kept.
- If there's no unbuilt bed, no room for them all or nothing better, it says which and changes
  nothing. No room means that it found no allowed layout, which may be for a built bed's sake.
- The screen says when it's searching, and Esc stops it within a second. Eight beds, two with
  trellises, in a 100 by 150 ft yard with ten trees take under ten seconds.
- The map shows the proposal with its own hours and shadows, and says that it's one. The list has
  each bed's hours and verdict, now and as proposed, and whether it moves, turns or is kept. A bed
  that only turns about its middle, as `r` turns it, isn't said to move. Enter takes the layout that's
  shown, as one change for `u`, and Esc drops it.
- `a` puts down what's held. During the search and the proposal, only the cursor, the keys that
  change the view, `?`, Esc and `q` work, with Enter and `k` in a proposal, and Tab moves the cursor
  from bed to bed. Nothing of the proposal is saved. Quitting drops it, and prints the sheet for her
  own layout.

**Keeping a bed**
- In a proposal, `k` puts the bed under the cursor back as it is in her plan, or returns a kept bed to
  its proposed place. The cursor goes to its middle, and the map and every bed's hours and verdict are
  worked out for the layout as it then stands. There's no new search.
- On a built bed, one that the proposal leaves as it is, or no bed, `k` says that there's nothing to keep.
- Any beds can be kept, in any order. While the layout that's shown isn't allowed, or isn't better than
  hers, the screen says why, and Enter changes nothing and leaves the proposal open. That holds even
  where she put the kept bed there herself.
- Where a proposal's beds overlap, the one that `k` or Tab last went to is on top, so it's the one
  that's drawn and that `k` acts on.

**Saving**
- The yard's form opens at the start for as long as the plan is the untouched starting one. Esc
  closes it, and leaves the yard at 40° N.
- Undo goes back to when the program started, and takes back a whole slide at once. There's no redo.
- A change is saved within about 0.3 s, and before the next key that isn't an arrow, so a kill or a
  power cut can lose the very last one. What's in a form isn't part of the plan until the form is
  finished.
- A file that isn't a valid plan, or that something else has changed since it was read, is never
  overwritten. The screen says when the plan isn't saved, and on exit such a plan is printed as JSON.
  That includes a plan that was saved, if its file has since been replaced or removed.
- It exits with 0 after `q`, 130 after Ctrl-C, 1 if it can't read, save or draw, and 2 for a wrong option.
