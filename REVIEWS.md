# Reviews

## 2027-01-07, at 279a9df
Unless a case says otherwise, it's in feet at 42° N with north at the top, and a bed is 8 wide and 4
deep, May-Sep. A trellis is 7 ft tall and in leaf for its bed's season. (x, y) is a thing's top left
corner, from the yard's.

### Bugs, worst first
None of them loses data, or prints a distance that's untrue.

1. **`s` can freeze the screen for over a minute.**
   - Input: a 500 by 500 yard at 48° N, with no fence. Twenty beds are 20 wide and 4 deep, Jan-Dec, in
     this order: Beans at (100, 20) needs 6 h and has a trellis on top, eighteen at (0, 0), (0, 6) …
     (0, 102) need 4 h, and one at (100, 10) needs 8 h. Fifty trees at (-50, -40), (-40, -40) …
     (440, -40) are 21 across and 30 tall, with branches from 6 ft, in leaf Apr-Oct. Press Tab and `s`.
   - Right: an answer in seconds. `a` arranges all twenty beds of this plan in 3 s.
   - Seen: 80 s. With a 200 by 200 yard, the first thirty trees and 8 by 4 beds it's 35 s, against
     1.3 s for `a`. Nothing on the screen says that it's working, and Esc and Ctrl-C don't stop it.
     Most random plans took about a second, but a few of 100 by 150 ft took 13 to 19 s.
2. **The sheet can pass over a fence that's 3 ft away for one that's 53 ft away.**
   - Input: a 40 by 60 yard, at first with no fence. Draw a 20 by 20 house at (10, -20), so that its
     wall is on the yard's top edge, and a bed at (4, 3). Then type a fence height of 6 in the yard's
     form, and quit.
   - Right: "3 ft from Top fence". NOTES.md asks for the nearest fence that's straight out and not
     behind a house, and 6 ft of the bed's 8 face nothing but that fence. It's also what the same
     drawing prints if the fence is given before the house is drawn.
   - Seen: "Its 8 ft south side (bottom on the map) is 53 ft from Bottom fence."
3. **Turning north can change the hours in an empty yard, by 0.1 h.** It's unlikely to hurt anyone.
   - Input: a 9 by 9 yard at 70° N with no fence, and a bed at (0, 0) for Mar-Apr. Print the sheet with
     north at 0°, and at 301°.
   - Right: 8.9 h both times. Nothing casts shade, and NOTES.md has the sun down within 0.06° of the
     horizon.
   - Seen: 8.9 h on Mar 1, and then 9.0 h.

### For the owner to decide
- **Enter refuses some kept beds,** though the ticket says that it takes what's shown (the open
  question in NOTES.md). In the ticket's case 1, put Herbs at (2, 13), a foot from the built Kale. After
  `a` and `k` on Herbs, all four beds are sunny, but Enter says that Herbs is too near another bed. So
  she can't keep it there and have Tomatoes go from 0.0 h to 8.7 h.
- **A built bed isn't protected while an unbuilt one lies on it.** In an 8 by 10 yard with no fence,
  Kale at (0, 0) is built, needs 11 h and gets 11.7 h. Beans needs 6 h and has a trellis on top. With
  Beans far outside the yard, `a` finds no room. With Beans drawn on Kale, Kale isn't "sunny now", so
  `a` proposes a layout that leaves it 5.2 h, and Enter takes it. The list does show it as shady.
- **Building a missing side of the fence doesn't count as raising it.** A 24 by 18 yard has 8 ft
  fences on all sides but the top. Typing 4 in the yard's form builds that side and lowers the other
  three, and a bed at (8, 7) goes from 0.0 h to 8.3 h. If the top fence is there but 0 ft tall, it's refused.
- **`s` doesn't try turning the bed.** In a 6 by 30 yard it says "No place has room for it", and after
  `r` it finds three places.
- **A far fence wins over anything near.** In a fenced 40 by 60 yard, an 8 by 6 shed at (10, 0) is in
  line with one foot of a bed at (3, 8). The bed is measured 48 ft to the bottom fence, and not 8 ft to
  the top one. In an unfenced 24 by 18 yard, a bed at (1, 3) is measured 51 ft to a neighbor's fence at x = 60.
- **Winter beds can be called sunny too easily,** and only README.md warns of it. A Nov-Mar bed right
  under a bare 40 ft tree gets 8.2 h. At 60° N, a bed gets 5.5 h from December's very low sun.
- **A day between the sampled ones can be 0.4 h dimmer,** where README.md has seen 0.3 h. A separate
  model found that in 5 of 3,870 random yards, and nothing worse.
- **Changing the units moves the beds.** One that's 45 ft (13.7 m) from the fence is then 13.5 m from it.

### What was tried
The built program was run on a terminal. Nothing else went wrong in:
- 400 random small yards, from 90° S to 70° N, arranged and then checked with a separate ray tracer.
  The hours agreed but for bug 3, and no single move or turn improved on any answer.
- The ticket's cases 3 and 7, and shrinking the terminal to one cell during a proposal.
- 40 runs of 250 random actions, each undone to the start, with the file and the sheet compared.
- Odd latitudes, bearings, lengths and names.
- Files that were empty, cut short, doubled, linked, replaced or removed while open, or had unknown
  fields. Four signals, Ctrl-C and a closed terminal, each just after a change.
- Timing `a` and `s` on some 300 larger plans, and with 60 beds, a 100 by 50 bed and the largest yard.
