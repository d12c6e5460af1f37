# Notes

## Rules that must always hold
1. A bed is called sunny only if its dimmest cell meets its target on every sampled day of its season.
2. Where shadows overlap, I lose each time step only once.
3. Making something taller never adds sun anywhere.
4. Shadows fall where the real sun would put them, for my latitude and my north.
5. A suggested place is free to build on, and has the sun that it promises, with my trellis counted, in
   my plan as it then stands.
6. If I measure from the fence as the sheet says, the bed ends up where it is on the map.
7. My drawing is never lost or overwritten without a word.
8. Arranging doesn't change my plan until I press Enter. A layout that I take is allowed and better than
   the one I had, so it never moves or turns a built bed, or makes a sunny built bed too shady. Each bed
   gets the hours and verdict that the proposal showed.
9. A bed that I keep ends up exactly where I had it, facing the same way, and keeping it moves no other.
10. The yard's form treats every piece of my fence alike, and never leaves one behind or builds a
    second along it.

## Other rules
These are the ones that neither SPEC.md nor README.md gives.

**The sun**
- The sampled days are each month's 1st, 15th and last, with the 21st in place of the 15th in June
  and December.
- Times are solar. The sun counts as down within 0.06° of the horizon.
- A cell is lit if its center is, at ground level. A bed's own walls cast no shade.

**The yard**
- Everything lines up with the map's grid, and the ground is flat. North can point any way. The map
  ends 1,000 cells from the yard's corner.
- A house or a fence is a solid block with a flat top, and a fence is drawn one cell thick.
- A tree is a trunk one cell thick, and an eight-sided crown from its lowest branches to its top.
  Making it taller leaves the lowest branches where they are. Typing a height below them brings
  them down to the ground.
- A trellis is part of its bed, and slides and turns with it. It's a solid screen in the months when
  it's in leaf, and casts no shade in the others. When those months are compared with the bed's season,
  two whole years, such as Jan-Dec and Apr-Mar, are the same.

**Forms**
- The yard's form opens at the start for as long as the plan is the untouched starting one. Esc
  closes it, and leaves the yard at 40° N.
- Each value takes effect in the form as its row is left, and joins the plan when the form is finished.
- A typed length is at most 500 cells and a height 1,000. Months are names or numbers, and a run of them
  needs a dash or "to". A latitude is in decimal degrees. Anything else is refused, and never partly read.
- Ctrl-H is Backspace everywhere. In a form, either erases the last character that was typed.

**The yard's fence**
- When an edge gets longer or shorter, a piece's end that's in a corner goes with that corner, even if
  only the last size put it there. Other ends stay. A corner is the cell diagonally outside the yard's,
  where the form ends the sides that it builds.
- A size is refused, naming the piece, if it would leave one with nothing beside the yard, or shorter
  than it's thick.
- A height is refused if it would raise one piece and lower another. The form shows a height only if
  every side has a piece and all are that tall. It shows "none" if there are no pieces, and otherwise
  "varies".

**Beds**
- A bed can slide anywhere, but it gets no measurements while it's outside the yard or on a house, a
  fence, a trunk or another bed.
- A bed is built only if its form says so. The sheet then marks it, and `s` only says that it's built,
  but it can be slid, turned and edited.
- The season's map uses the season of the bed that was last held or edited, or the first bed's if
  that one is gone. With no beds it's April to September, or October to March south of the equator.
- A bed with no fence to be measured from is measured from the nearest house in the yard or edge of the
  yard. Of two fences that are equally near on one side, the sheet names the one that was drawn first.
  A tape may cross another bed, or pass a trunk.

**Searching, with `s` or `a`**
- During a search or a proposal, only `?`, Esc, `q`, Ctrl-C and the keys that change the view work.
  After `a`, so do the arrows and Tab, which move the cursor, and in a proposal so do Enter and `k`.
- The screen says when it's searching, and Esc, `q` and Ctrl-C stop that within a second. Keys that
  follow `s` first wait up to half a second for its places.
- `a` puts down what's held. A stopped `s` changes nothing, so a bed that was held still is.
- `s` takes under ten seconds for twenty 20 by 4 ft beds, one with a trellis, in the largest yard with a
  row of fifty trees. So does `a` for eight beds, two with trellises, in a 100 by 150 ft yard with ten trees.

**Suggested places**
- They're ranked by the dimmest cell on the worst day, and then by how near they are to the bed.
- A place is passed over if its trellis would make another bed too shady, even one that it's shading already.

**Arranging and keeping**
- A layout is allowed if every unbuilt bed is in the yard, on top of nothing and two cells clear of every
  other bed, and every built bed that's sunny now stays sunny. That goes for a kept bed too, though the
  gardener put it there herself.
- Layouts are compared over all beds, built or not, with every trellis counted. A bed's hours are
  its dimmest cell's on its season's worst day, or 0 if it's outside the yard or on top of something.
  The first of these that differs decides: fewer beds outside the yard or on top of something, more
  sunny beds, fewer hours short of the targets in all, and more hours in all. Among equal layouts, `a`
  leans to the one that moves the beds least.
- If there's no unbuilt bed, no room for them all or nothing better, `a` says which and changes nothing.
  Moving and turning just one bed then gives no better allowed layout. No room means that it found no
  allowed layout, which may be for a built bed's sake.
- The map shows the proposal with its own hours and shadows, and says that it's one. The list says
  whether each bed moves, turns or is kept. A bed turns as `r` turns it, and one that only turns about
  its middle isn't said to move.
- On a built bed, one that the proposal leaves as it is, or no bed, `k` says that there's nothing to keep.
  Where beds overlap, the one that `k` or Tab last went to is on top, so it's drawn and `k` acts on it.
- Nothing of a proposal is saved. Quitting drops it, and prints the sheet for her own layout.

**Saving**
- Undo goes back to when the program started, and takes back a whole slide at once. There's no redo.
- A change is saved within about 0.3 s, and before the next key that isn't an arrow, so a kill or a
  power cut can lose the very last one.
- A file that isn't a valid plan, or that something else has changed since it was read, is never
  overwritten. The screen says when the plan isn't saved, and on exit such a plan is printed as JSON.
  That includes a plan that was saved, if its file has since been replaced or removed.
- It exits with 0 after `q`, 130 after Ctrl-C, 1 if it can't read, save or draw, and 2 for a wrong option
  or no file name.
