# Reviews
Each describes the program as it was then. Bugs 1 and 2 of both have since been fixed, and a trellis's
months now follow its season. The owner chose to keep the rest as it behaves.

## 2027-01-07, at 279a9df
Unless a case says otherwise, it's in feet at 42° N with north at the top, and a bed is 8 wide and 4
deep, May-Sep. A trellis is 7 ft tall and in leaf for its bed's season. (x, y) is a thing's top left
corner, from the yard's.

### Bugs, worst first
None of them loses data, or prints a distance that's untrue.

1. **`s` can freeze the screen for over a minute.**
   - Input: a 500 by 500 yard at 48° N, with no fence. Twenty beds are 20 wide and 4 deep, Jan-Dec, in
     this order: Beans at (100, 20) needs 6 h and has a trellis on top, eighteen at (0, 0), (0, 6) …
     (0, 102) need 4 h, and one at (100, 10) needs 8 h. Fifty trees at (-50, -40), (-40, -40) …
     (440, -40) are 21 across and 30 tall, with branches from 6 ft, in leaf Apr-Oct. Press Tab and `s`.
   - Right: an answer in seconds. `a` arranges all twenty beds of this plan in 3 s.
   - Seen: 80 s. With a 200 by 200 yard, the first thirty trees and 8 by 4 beds it's 35 s, against
     1.3 s for `a`. Nothing on the screen says that it's working, and Esc and Ctrl-C don't stop it.
     Most random plans took about a second, but a few of 100 by 150 ft took 13 to 19 s.
2. **The sheet can pass over a fence that's 3 ft away for one that's 53 ft away.**
   - Input: a 40 by 60 yard, at first with no fence. Draw a 20 by 20 house at (10, -20), so that its
     wall is on the yard's top edge, and a bed at (4, 3). Then type a fence height of 6 in the yard's
     form, and quit.
   - Right: "3 ft from Top fence". NOTES.md asks for the nearest fence that's straight out and not
     behind a house, and 6 ft of the bed's 8 face nothing but that fence. It's also what the same
     drawing prints if the fence is given before the house is drawn.
   - Seen: "Its 8 ft south side (bottom on the map) is 53 ft from Bottom fence."
3. **Turning north can change the hours in an empty yard, by 0.1 h.** It's unlikely to hurt anyone.
   - Input: a 9 by 9 yard at 70° N with no fence, and a bed at (0, 0) for Mar-Apr. Print the sheet with
     north at 0°, and at 301°.
   - Right: 8.9 h both times. Nothing casts shade, and NOTES.md has the sun down within 0.06° of the
     horizon.
   - Seen: 8.9 h on Mar 1, and then 9.0 h.

### For the owner to decide
- **Enter refuses some kept beds,** though the ticket says that it takes what's shown (the open
  question in NOTES.md). In the ticket's case 1, put Herbs at (2, 13), a foot from the built Kale. After
  `a` and `k` on Herbs, all four beds are sunny, but Enter says that Herbs is too near another bed. So
  she can't keep it there and have Tomatoes go from 0.0 h to 8.7 h.
- **A built bed isn't protected while an unbuilt one lies on it.** In an 8 by 10 yard with no fence,
  Kale at (0, 0) is built, needs 11 h and gets 11.7 h. Beans needs 6 h and has a trellis on top. With
  Beans far outside the yard, `a` finds no room. With Beans drawn on Kale, Kale isn't "sunny now", so
  `a` proposes a layout that leaves it 5.2 h, and Enter takes it. The list does show it as shady.
- **Building a missing side of the fence doesn't count as raising it.** A 24 by 18 yard has 8 ft
  fences on all sides but the top. Typing 4 in the yard's form builds that side and lowers the other
  three, and a bed at (8, 7) goes from 0.0 h to 8.3 h. If the top fence is there but 0 ft tall, it's refused.
- **`s` doesn't try turning the bed.** In a 6 by 30 yard it says "No place has room for it", and after
  `r` it finds three places.
- **A far fence wins over anything near.** In a fenced 40 by 60 yard, an 8 by 6 shed at (10, 0) is in
  line with one foot of a bed at (3, 8). The bed is measured 48 ft to the bottom fence, and not 8 ft to
  the top one. In an unfenced 24 by 18 yard, a bed at (1, 3) is measured 51 ft to a neighbor's fence at x = 60.
- **Winter beds can be called sunny too easily,** and only README.md warns of it. A Nov-Mar bed right
  under a bare 40 ft tree gets 8.2 h. At 60° N, a bed gets 5.5 h from December's very low sun.
- **A day between the sampled ones can be 0.4 h dimmer,** where README.md has seen 0.3 h. A separate
  model found that in 5 of 3,870 random yards, and nothing worse.
- **Changing the units moves the beds.** One that's 45 ft (13.7 m) from the fence is then 13.5 m from it.

### What was tried
The built program was run on a terminal. Nothing else went wrong in:
- 400 random small yards, from 90° S to 70° N, arranged and then checked with a separate ray tracer.
  The hours agreed but for bug 3, and no single move or turn improved on any answer.
- The ticket's cases 3 and 7, and shrinking the terminal to one cell during a proposal.
- 40 runs of 250 random actions, each undone to the start, with the file and the sheet compared.
- Odd latitudes, bearings, lengths and names.
- Files that were empty, cut short, doubled, linked, replaced or removed while open, or had unknown
  fields. Four signals, Ctrl-C and a closed terminal, each just after a change.
- Timing `a` and `s` on some 300 larger plans, and with 60 beds, a 100 by 50 bed and the largest yard.

## 2027-01-07, a second review, at f76dafa
The code is the same as above, so those bugs and gaps still stand. Cases have the same defaults, and
a fenced yard has the 6 ft fence that the yard's form builds.

### Bugs, worst first
1. **Once a side of the fence is shortened, as for a gate, the yard's form silently passes it over,
   and a bed can get the wrong verdict.** NOTES.md says that the form's fences follow the edges when
   the yard is resized, and that a height typed there goes to all four.
   - Input: a fenced 40 by 40 yard, with Tomatoes at (16, 25) needing 6 h. Tab to Bottom fence, press
     `e` and change its width from 42 to 38. Then press `y`, correct the depth to 30, and quit.
   - Right: too shady, 0.0 h, and 1 ft from Bottom fence. That's what it prints if the two edits are
     made in the other order.
   - Seen: sunny, 9.2 h, and "11 ft from Bottom fence". That fence stays 10 ft beyond the yard's edge,
     where the map draws it, and there's no message.
   - Second input: a fenced 40 by 30 yard, with Tomatoes at (16, 22) needing 6 h. Shorten Bottom fence
     in the same way, and then type a fence height of 3 in the yard's form.
   - Right: every side is 3 ft tall, and the bed is sunny. It gets 10.1 h even with no gate.
   - Seen: too shady, 0.3 h. The file has two overlapping fences called Bottom fence, the old one of
     6 ft and a new one of 3 ft that closes the gate. The yard's form says 3 ft, and so does the line
     under the map with the cursor on that fence.
2. **Backspace does nothing in a form, on a terminal where it sends Ctrl-H.**
   - Input: with `stty erase ^H`, start a new plan. At "Fence height" type `5`, Backspace (the byte 8),
     `6` and Enter.
   - Right: a 6 ft fence.
   - Seen: the form shows 56, and a 56 ft fence is saved.
3. **Ctrl-Z can put off saving the last change.** It's unlikely to hurt anyone.
   - Input: from a shell, in the ticket's case 1, press Tab, and then → and Ctrl-Z together.
   - Right: the file has Herbs at (2, 1). NOTES.md has a change saved within about 0.3 s, and before
     the next key that isn't an arrow.
   - Seen: 2 s later it still has (1, 1). It's saved after `fg`, or when the terminal is closed.

### For the owner to decide
- **A built bed that's a little short of its target has no protection.** In a fenced 26 by 20 yard,
  Tomatoes at (9, 1) is built, needs 8 h and gets 7.3 h. Beans at (30, 1) needs 6 h and has a trellis on
  top. `s` on Beans offers "7.3 h sunny" first, and doesn't say that it leaves Tomatoes 1.0 h. `a`
  leaves it 3.8 h, which its list does show. If Tomatoes needs 7 h, both keep it sunny.
- **A trellis keeps its old months when its bed's season changes.** In an unfenced yard, draw a bed for
  Apr-Sep with a trellis on the bottom, and leave "Trellis in leaf" alone. It gets 0.2 h. Change the
  season to Oct-Mar, and it's sunny with 8.9 h, as the trellis casts no shade then. The form shows the
  old months, but the sheet names the 7 ft trellis on the south side and not its months.
- **A day between the sampled ones can be 0.8 h dimmer,** where README.md says 0.3 h. The equinoxes
  aren't sampled. In an unfenced 40 by 30 yard, a Mar-Sep bed at (16, 10) needs 9 h. Nine evergreen
  palms at (-36, 73), (-23, 73) … (68, 73) are 9 across and 80 tall, with branches from 72 ft. It's
  called sunny with 9.3 h, and a separate model gives 8.5 h on Mar 21. That was the worst of some 400
  rows of trees that were placed to cause it. Rows of ordinary trees reached 0.5 h.
- **"Here" can give another bed's season.** In a fenced 24 by 18 yard, the first bed is at (8, 1), and
  a Nov-Feb bed at (8, 8). Open the plan and put the cursor on the second. Its cells and its verdict
  say 0 h, but the panel says "Here: 7.2 h on Sep 30".
- **The sheet measures from a fence that's 0 ft tall.** Typing 0 removes the fence in the yard's form,
  but not in a fence's own, so she can be sent to a fence that isn't there.
- **A refused value is wiped, and the next Enter keeps the old one.** "8 hours" is refused for "Sun
  needed". If she's pressing Enter through the form, the message goes and the bed keeps its old target.
- **A long path hides why the plan isn't saved.** At 80 columns the "Not saved" line is cut off in the
  path, before the reason.
- **A held arrow runs on in the largest yard.** With fifty trees and twenty trellised Jan-Dec beds, after
  3 s of → a bed went on sliding for 5 s at 80 by 24, and 13 s at 200 by 55. In 100 by 150 ft it kept up.

### What was tried
The built program was run on a terminal, and its screen was read back. Nothing else went wrong in:
- One day's totals and the shadows, as drawn for 80 random yards. All 27,000 cells agreed in both views
  with a separate ray tracer, once it rounded crowns and rays as the program does.
- 80 random proposals in meters, with random Tab, `k` and view keys. The list, the file, the sheet's
  hours, distances and compass points, and one `u` all agreed. The 16 that Enter refused changed nothing.
- 195 crowded yards that were built from a layout known to fit. `a` found room in every one.
- 80 plans of eight beds in 100 by 150 ft, with beds up to 30 by 20. `a` took at most 2.3 s.
- Esc at eight moments of the largest yard's search, starting it again at once, and `q` during it.
  Sliding, saving, the help and Esc while the shadows play.
- Two copies on one file, a missing folder that's then made, a dangling link, a very long file name,
  a byte order mark, a piped plan, and opening the JSON that's printed after a failed save.
- Other terminals' arrows, function and keypad keys, a paste on the map, 8,000 arrows at once, and
  resizing with a form, a page, a sketch or suggestions on the screen.
