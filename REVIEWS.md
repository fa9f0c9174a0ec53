# Reviews

## 2027-01-09, at 1013e99

Tried, with no fault found:

- 48,000 random strokes of every tool on every example, aimed at hoses, tanks and rims' corners. None
  panicked, pulled a pinhole off its tank or made a rig that a reload would refuse.
- 2,800 random rigs with lids, valves and bubbles, and no tap or pump. All came to rest.
- On the page: cutting the fish tank and putting its lid on, keys after Undo, and choosing the same example
  twice.

Also tried were 2,500 dry hoses over a high bend, pumps that suck air, stretched hoses, and the gaps that
README.md names. Each bug below was seen on the page, in Chromium with a software GPU. They all start from
Bare wall, and places are (x, y) in cells, as `Visit.drag_with` takes them.

### Bugs

**1. Water gets over the top of an empty hose that was never primed.**

- Input: draw tanks from (-55, 40) to (10, 60) and from (28, 3) to (58, 33). Hold Pour at (45, 40) for 5
  seconds, which puts 1,200 units in the lower tank. Draw a hose through (-30, 45), (15, 45), (15, 85),
  (45, 85) and (45, 6), and don't prime it. Fit a tap at (-45, 70), and wait 70 seconds.
- Right: the lower tank and its leg of the hose still hold 1,200. The hose's top is 35 cells above the
  upper tank's water, and has only air in it. SPEC.md and rule 3 say that a siphon runs only while its
  column is unbroken.
- Seen: they hold 1,381, and the lower tank has risen by 1.6 cells. The water vanishes on one side of 143
  cells of empty hose, and appears on the other. The same strokes in a test showed that the top was dry
  at every step. There, with the tap at its slowest, 573 units crossed in three minutes.
- It needs no tap: some water crossed in 375 of the 2,500 random dry hoses, up to 24 units each.

**2. A pump that sucks air lifts water far higher than its strength.**

- Input: draw tanks from (-50, 3) to (-30, 13) and from (-4, 60) to (36, 72). Draw a hose through (-40, 5),
  (-20, 5), (-20, 30) and (-15, 50). Fit a pump at (-20, 15), which starts at 50, and a tap at (-44, 25).
  Wait a minute.
- Right: the upper tank stays empty. The source's surface stays at 5, so that tank's rim is 67 cells above
  it. Rule 3 says that "a pump lifts no more than its strength", and rule 10 that one which sucks air
  "can't blow loose water any higher".
- Seen: the jet from the hose's end fills the upper tank to its rim, with 1,920 units. In a test, drops
  rose 75 cells above the source. With the tap at its fastest, so that the pump gets no air, none got in.

**3. A dry hose that has been stretched can lock, though it runs straight down.**

- Input: draw a tank from (-50, 60) to (-30, 80), and a hose from (-40, 62) to (-40, 57). With Move, drag
  the hose's lower end to (-40, 5). Hold Pour at (-45, 85) for 1.5 seconds, and wait a minute.
- Right: the tank drains to the hose's mouth, as it does if the hose is drawn that long to begin with.
  Rule 5 says that a hose can lock only if it has a valve or a high point.
- Seen: the hose stays dry, with 2.5 cells of water standing over its mouth. It takes a lot of stretching:
  hoses that were drawn 8 and 12 cells long did drain this tank.

### For the owner to decide

Each of these was seen, and looks deliberate.

- **Should all of an erased tank's water fall?** Erase a tank of 7,200 units over an empty one that has
  room for them all. Only 4,000 land, and 3,200 are counted as drained at once. Cutting a rim lets it all
  fall. The rules and limits in README.md don't tell of this.
- **Should a tab that nobody is using save over one that's in use?** Have the fish tank running in two
  windows, draw a tank in one, and close that one first. The tank is gone at the next visit, with no
  warning. README.md says that the last tab to save wins, but running water is enough to make a tab save.
- **Should one key be able to lose a rig?** A, which is next to the straw's S, is Start again, and asks
  nothing. Undo brings the rig back, but not after a reload.
- **Is a warning enough when a cut is too big to keep?** Pause, and cut the largest full tank to the floor.
  The page warns, as README.md says. But nothing is kept for as long as it stays paused, so a reload lost
  a tap that was fitted afterward, as well as the cut.
- **Should a thirteenth tap be refused with a message?** The click does nothing, and README.md doesn't
  give the limit.
- **Should a tank's pinholes stop with it at 1,000 cells?** Dragged higher, the tank stops and its hole
  goes on up into the air. This one was tried only in a test, and would take many drags on the page.

## 2027-01-09, a second look, at 232f935

This one looked where the first didn't: at held keys, small windows, pricks, and rims with lids on. The
code is the same, so the bugs and questions above still stand.

Tried, with no fault found:

- 8,000 random rigs with pumps, pricks and dragged hoses, and 4,000 of them again with lids dragged up or
  down. A reload took them all. In those that came to rest, no hose between open tanks held back more than
  a cell of water, unless it had a valve or a high point.
- A prick or a bubble at each joint of a strong siphon, with its outlet in a bucket and in the air.
- Two hours of each example. Those with a tap or a pump were still running, and a reload took them all.
- On the page: strokes that leave the bench, flasks drawn with folds in them, and dark mode.

Each bug below was seen on the page, in Chromium with a software GPU. Places are as above.

### Bugs

**1. Holding a key down loses the rig for good, since it uses up all of Undo.**

- Input: on Bare wall, draw a tank from (-20, 10) to (20, 40). Hold A until it has repeated 50 times,
  which takes about two seconds on a usual keyboard. Then click Undo until it's disabled.
- Right: Undo brings the tank back, as it does after a short press of A. Start again asks nothing, so Undo
  is all that guards a rig from it, and the key was pressed only once.
- Seen: Undo goes back through 50 bare walls, and stops. The tank is in none of them, and the rig that the
  browser kept has been replaced too. Holding the right arrow on the row of examples does the same.

**2. The bench vanishes in a small, low window, such as a small phone held sideways.**

- Input: open the page in a window of 640 by 360, or 667 by 375. A laptop's 1366 by 660 at 200% zoom comes
  to 683 by 330, so that was tried too.
- Right: the bench is in sight, or can be scrolled to. README.md says that the view takes in every tank
  "in any window". At 720 by 400, the bench is 215 pixels high.
- Seen: the bench is 5 pixels high at 667 by 375, and 0 in the other two. The examples, tools and totals
  fill the window. The page doesn't scroll, and has no message.

**3. A tab in which nothing is moving saves over another tab's work, if it has a tap that's waiting.**

- Input: on Bare wall, draw a tank from (-50, 10) to (-40, 20), and put its lid on. Fit a tap inside it at
  (-45, 17), and wait 15 seconds. The tap has stopped by then, at 128 units, as rule 8 says. Open the page
  in a second window, draw a tank there from (0, 10) to (30, 40), and close that window. Wait three
  seconds, and reload the first.
- Right: there are two tanks. README.md says that "a tab in which nothing happens doesn't save". There are
  two if the tap is turned off before the second window is opened.
- Seen: the new tank is gone, with no warning, though the first window's totals never changed. The first
  review's question was about running water, and here none runs.

### For the owner to decide

- **Should a weak siphon sweep out a low bubble?** Rule 3 says that one which is below the source's surface,
  on the way down, is swept out. Draw tanks from (-55, 10) to (-25, 50) and from (5, 10) to (35, 50), and
  pour into them for 15 and 13.5 seconds. Draw a hose through (-40, 13), (-40, 65), (20, 65) and (20, 13).
  Pause, prime it, put a bubble at (20, 20), and go on. The bubble is 20 cells below the source's surface,
  but it rises to the top and locks the hose. The higher tank gains 16 units from the lower, and they rest
  3.2 cells apart. A real bubble could do that too, so it may be the rule that should change.
- **Is it all right that a hose between jars of very thin air may never rest?** In 3 of the 4,000 rigs with
  dragged lids, one was still moving after 15 minutes, with no pump or tap running. Each joined jars at a
  third of the room's pressure or less. README.md tells of trembling only in a stretched hose. This one was
  tried only in a test.
