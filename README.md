# Water That Climbs Hoses

This is a toy for finding out how siphons, self-emptying cups and fountains work. You draw glass tanks on
a wall, run rubber hoses between them and pour in colored water, and pressure and trapped air do the rest.
It's a web page, written in Stet and drawn by WebGPU.

## Start it, and build a siphon

Run `stet run` in this folder, and open http://127.0.0.1:8080 in a browser that has WebGPU.

1. Click **Bare wall**, at the end of the row of examples.
2. Click **Tank**. Drag from corner to corner to draw one tank high on the left, and then a larger one low
   on the right, with all of it below the first.
3. Click **Pour**, and hold the pointer down over the upper tank until that's nearly full.
4. Click **Hose**. Press inside the upper tank near its floor, drag up over its rim and down into the lower
   tank, and let go. Water rises in the hose to the tank's own level, and stops there.
5. Click **Prime**, and then the hose, to fill it. The water now climbs over the rim and runs into the lower
   tank, until the upper one is down to the hose's mouth.
6. Pour and prime again, and then click the top of the hose with **Prick**. Air gets in, and the siphon
   stops.

You can also fit taps, pumps and valves, pinch a hose or put a bubble in it, and trap air under a lid. You
can drag anything while it runs, and there are buttons for Pause, Fast forward and Undo. Each tool has a
key, which its tooltip gives.

The other eight examples, from the fish tank's siphon to a water garden whose pump keeps it going for
ever, aren't scripted. They're made of the same parts that you have.

## What's proved and what's tested, in short

`stet prove` proves these things of every rig:

- No unit of water or air is made or lost, and what's sealed off from the room stays in.
- A hose, or a chain of them, draws water only while its unbroken column ends below the source's surface,
  once trapped air and pumps are allowed for.
- Open tanks that are joined under water by full, plain hoses can rest only if they're level within one
  cell.
- Nothing is pushed back through a valve, and a pump stalls at the height that rule 11 gives.

Those proofs mostly say what can't happen. It's only tested that siphons do run, that tanks do come to
rest and that all the air gets out of a hose. So are the flight of drops and jets, where the tools act,
Undo, which window's rig is kept, the layout and the picture. `stet test` runs the tests, some of them in
Chromium. Nothing has been tried on a real phone or a real GPU.

The detail is under [What's proved](#whats-proved), and programmers can go on to [The code](#the-code).

## The rules

Water and air come in whole units, four to a cell. A tank holds a count of each, and a hose holds a
row of one-unit parcels. The usual view is about 90 cells high.

1. **Water is conserved to the unit.** All that was ever poured is in a tank, in a hose, in flight or
   down the drain. The line under the bench shows the sum.
2. **So is sealed air.** It leaves a lidded tank only through a hose or a hole, or when you lift the
   lid or erase the tank.
3. **A siphon runs only while its column is unbroken and its outlet is below the source's surface.**
   The column is the water from the source up to the first bubble, prick or outlet. So a bubble or
   a prick above the source's surface stops it. Lower than that on the way down, a prick leaks, and a
   bubble is swept out. A weak siphon may fail to do that, and the bubble can then rise and lock it.
   **No water gets past a hose's high point without first climbing to it.**
4. **Water at rest in open, connected tanks stands level within one cell.** Connected means by
   a hose that isn't pinched or locked, with both ends under water, or by a chain of them. Tanks along
   the chain may have lids. If the hoses are full and have running pumps, the tanks rest as far apart
   as those add up to, within one cell. A valve may hold the tank that it points to higher than that,
   but not lower, unless air is trapped.
5. **A hose can lock only if it has a valve, or a high point with the hose lower on both sides.** Air
   that would have to go downhill or through a valve to reach either end is caught. Any rise counts, even
   a hand-drawn wobble. Such air can hold two levels apart until Prime clears it, or enough pressure
   drives it out.
6. **Any other air leaves a hose that isn't pinched and has both ends under water,** even a level hose or
   a straw. It goes to an end that it can reach without going downhill or through a valve, and water
   takes its place. It bubbles up, and joins the room or the air under that tank's lid. That needs no
   priming and no difference in level, though water that's running through the hose carries the air along
   with it. If just one end is under water, a bubble leaves by that end in the same way. Air that's open
   to the other end isn't a bubble, so a lid can still hold water up over it. A prick counts as an end.
7. **While a lid is on, the tank's water gets out, and outside water gets in, only by a hose or a
   hole.** Water that's let go inside it joins it, colors its water and squeezes its air. That's water
   from a tap or the jug in there, from the part of an erased hose that's in there, and drops that are
   in there when the lid goes on. Other drops stay outside, even if the tank or its lid is dragged over
   them.
8. **A lidded tank takes such water only while it has room below its rim, and its air presses less
   than 100 cells of water above the room's.** Past that, a tap or the jug in it waits, and starts
   again by itself. Any other such water is counted as drained.
9. **No water or air ever flows through a valve against its arrow.** Along the arrow, it's plain hose.
   So water and air can't swap places across it: no bubble rises through it, and no loose water slides
   through it unless the whole hose moves on.
10. **A running pump adds its strength to the push along its arrow:** 20, 50 or 100 cells of water. In
    rule 3, that's as if the source's surface were so much higher, or lower if the pump points at it. It
    drives water and air alike, makes neither, and lets none slip back. It stalls when the push against it
    equals its strength, and a greater push drives the hose backward. Switched off, it's plain hose.
11. **Unless trapped air helps, a pump delivers no water more than its strength above its source's
    surface, within one cell, even as a jet.** If the inlet is in the air, that's counted from the inlet.
    The pump stalls while the front of any water is about to climb higher, or water is about to leave by
    a higher opening or into a tank whose surface is higher. Its jet is slowed to stay below that height.
    So a pump that sucks air only gurgles, where a real one would blow loose water higher, and water
    that's lying in a higher dip stops it until that's drained. A pump whose inlet is in no tank has no
    source, so it can still clear an end that's under water to blow bubbles there.

Some things are simpler than life. Water in a hose has no momentum, and air is squeezed only in tanks.
That air is 2.5 times softer than the real thing, so that you can see it give. A hose holds the same
amount however far it's stretched. Water that leaves a hose or is let go under a lid is counted in that
tank at once, so its jet is only for show, as are splashes, rising bubbles, clouds of dye and the fish.
An erased hose's air goes to the room, even from under a lid.

### Undo

A press or a drag is one step of Undo if it changes anything, and the last 50 steps can be undone. A second
finger is ignored during a drag. However long a key is held, it adds one step at most, though an arrow goes
on through the examples. Start again asks nothing. Undo brings the rig back, but not after a reload.

### The view and the window

The view steps back to take in every tank, hose, tap, pump and valve, sideways and upward, in any
window. If they're all in the example's usual view, it stays as that is. It holds still during a press or
a drag.

In any window of at least 320 by 320, the bench is at least 150 pixels high, and all of it is in sight. In
a low window the title is left out, and the examples, the tools and dyes, the story and the hint each
scroll by themselves. At 900 by 600, every tool and dye is in sight with no scrolling.

### Making a tank taller or shorter

With Move, press on either top corner of a tank, and drag up or down. The rim follows the pointer as far
as it can, in whole cells. The tank's floor, the glass below its rim, and every hose, tap and other tank
stay just where they were.

- A ring marks the corner while the pointer is over it, and while you hold it. A tap, a hose, a pump or a
  valve there is picked up first. A corner takes up no more than a third of the tank's height and of its
  mouth, and none of another tank, so a press elsewhere moves even the smallest.
- Raising the rim adds upright walls, as far apart as the mouth. Lowering it cuts glass off the top.
  Until you let go, dragging back brings back the glass that was cut.
- What an open tank can no longer hold goes over its rim at once, even during Pause. Dragging back doesn't
  bring that water back, but Undo does.
- A lid rides on the rim, and squeezes or stretches the air under it. A lidded tank doesn't spill, since
  its lid stops at the water. If you hold it there, it follows the water down as that's driven out. Lift
  the lid to cut the tank lower.
- A hose's end or a tap that the rim passes is then in the room, or in the tank.
- A tank stays from 4 to 160 cells high, and its rim stays a cell above its highest pinhole. Moving a tank
  can shift a hole by a hair, so a rim can always go back to where you picked it up.
- The rim stops short of another tank by the usual gap, so glass never goes through glass. A flask's
  mouth can widen as it's cut, and so come too near to a tank that leans over it. Then the rim skips
  those heights.

### Taps, pumps and valves

A new tap pours 0.7 units in each sixtieth of a second. Clicks with Tap take that to 1.5, 0.3 and round
again. If it's off or has another color, a click only turns it on, in the chosen color. A click with Move
switches a tap or a pump.

Click a hose or a straw with Pump (U) or Valve (V) to fit one, pointing the way the hose was drawn. They
ride along with the hose, and Erase on one takes off just that. Fitting, changing or erasing one moves no
water or air. Prime and Bubble take no notice of them.

- A hose takes one of each. Neither can go within seven cells of the other or of a prick, or within a
  cell and a half of an end, and a prick can't go that near to them. Each refusal has a message.
- A pump starts running at 50. Each click with Pump gives the next strength, and after 100 it turns
  round and starts again at 20. That leaves it on or off. A click with Valve turns a valve round.
- A pinch stops a pumped hose too. A pump or a valve acts only on its own side of a prick.
- Pumps in a row can suck all the air from a jar. Hoses then fill it and its gauge, and no more.
- A pump's arrowhead shows which way it points, and its dial gives its strength. It's green while it's
  running, and spins only while something is going through it too, so a stalled pump is green and still.
  It's gray and still when it's off. A valve's cone is its arrow. That lifts and turns green while
  anything is going through, and is red otherwise.

### Reloading

The page comes back as you left it in this browser: the example, the whole rig with its water and air,
the totals, and Pause or Fast forward. It runs on just as it would have, and nothing flows while it's
closed. It's kept after each finished change, and once a second while anything is moving.

- A rig that any earlier version of the page kept comes back too.
- Undo's steps, the tool and color in hand, and what's only for show aren't kept.
- There's one rig for each browser, which Start again or another example replaces. What you change in one
  window stays kept until you change something in another, whatever the water there is doing. A change is
  a step of Undo, Undo or Redo itself, Pause or Fast forward. The other window runs on with its own rig,
  which isn't kept until you change something in it.
- A browser has no lock on what it keeps. If another window saves its water within a few milliseconds of
  your change, that's kept again a second later, so long as its window is still showing.
- If a second finger lands during a click and changes nothing, that click doesn't take over from another
  window's rig until your next change.
- If what was kept can't be read, or breaks the bench's rules, the fish tank opens with a message.
- If the browser won't keep it, the page says so once, and goes on trying. The largest rig fits in
  Chromium's five megabytes with up to about 15,000 units in flight, and a small one with about 65,000.
  Cutting a huge, full tank can spill more than that, and then nothing is kept until it has fallen.

## Limits

- Drawing and using a tool need a pointer. Keys choose tools and examples, and run the clock and Undo.
- The wall takes 15 tanks and 40 hoses, and refuses more with a message. A tank's pinhole counts as a hose,
  so then a click with Prick makes none. It takes twelve taps, and a click for a thirteenth does nothing.
- A hose is drawn from 4 to 500 cells long. Any other is refused with a message.
- A pump can stall on a dry hose whose outlet is deep under water, since blowing the air out under 29
  cells of water takes 29 cells of push. Air on the way down from a high point adds to the push against
  it too. Prime clears both.
- A dry hose that's been stretched far needs deeper water over its mouth to start.
- Water can hang in an open-ended leg that has a valve, as it does under a pinch.
- A few drops can stand on a valve that points down, until they're a third of a cell deep.
- Very rarely, water with a bubble in it trembles by one parcel in a stretched hose, and never rests. A
  hose between jars of very thin air may tremble for ever too.
- Each row of a tank holds a whole number of units, up to half a unit off the room between its walls.
- A lid can squeeze air to a fraction of its room, but it presses no harder than 12.5 atmospheres.
- Cutting the largest full tank to the floor slows the page for a few seconds, while its water falls.
- At most 4,000 units of an erased tank fall. The rest is counted as drained at once, even if there's a
  tank below.
- Heights are counted up to 1,000 cells. A tank can't be lifted past that, and a hose above it counts
  as level. Pinholes don't stop with their tank there, and go on up.

## What's proved

Each of these holds for any call that doesn't panic. A *step* is a sixtieth of a second. A hose's *drive*
is the push that moves all that's in it along, and is nothing when the hose is in balance. A pricked hose
counts as one hose on each side of the prick, except in a sealed group, which takes whole hoses.

Most of the rules are proved only in part. Each heading names the file that words its rules for the
prover, and the files after a sentence are where it's claimed.

**Water and air** (rules 1 and 2, in laws/losses.stet and laws/seals.stet)

- No step and no tool makes or loses a unit of water or air, counting the drain and the room's air.
  While the taps are off, a step pours nothing in. Water that's in flight is drained only once it has
  fallen to the bench top. (bench.stet, drop.stet)
- Take any lidded tanks, with the hoses among them, where any hose that leads elsewhere is pinched.
  After a step, that group has exactly the air that it had, and no less water. It has more only if a
  tap is running inside one of its tanks. (bench.stet)
- A step leaves any tank with all the water and air that it had, less the units that hoses drew from
  it. The one exception is an open tank that overflowed, and is still full to the rim. A pinched hose
  draws nothing, and no open tank is left with more than fits. (bench.stet, current.stet, physics.stet)
- A tool takes no tank's water unless it erases that tank, or moves the rim of an open one that's then
  overfull. It changes no tank's air unless it erases it, or puts on or lifts its lid. It changes what's
  in a hose only by priming it, putting a bubble in it or erasing it, and a tank's pinholes are erased
  with it. Fitting, changing or erasing a pump or a valve moves no water or air at all. (change.stet)
- Only a step or a tool changes a bench's tanks and hoses, except that pouring adds water under a lid.
  A step moves none of them, nor any lid or pinch, and changes no pump or valve. (bench.stet)

**Rims** (laws/resizing.stet)

- Moving a rim leaves the tank's floor, its air, the glass below the rim, and every hose, tap and other
  tank as they were. A lidded tank keeps all its water. An open one keeps all that fits, and the rest is
  in flight. (rims.stet, bench.stet)
- New walls follow the tank's earlier shape, and above that they're upright and as far apart as its mouth
  was. (shape.stet)
- A rim that's held goes only to a height from 4 to 160, at which the gap check finds no other tank too
  near. A lid isn't lowered past the water. A rim that's lower than it began is at least a cell above
  each of the tank's pinholes. Within those limits, the height that's worked out is the nearest to the
  one asked for, without passing it. (tools/hand.stet, rims.stet)

**Water under a lid** (rules 7 and 8, in laws/pouring.stet)

- No drop in flight lands in a lidded tank. (drop.stet)
- All that a tap or the jug pours under a lid joins a lidded tank that it's in, and none flies or is
  drained. It pours less than its due only if that tank can take no more. (bench.stet)
- A tool adds to a tank's water only by erasing a hose under its lid or putting its lid on, and by no
  more than the units that were inside it. The units outside are left to fall. None is drained unless
  some lidded tank can take no more. (change.stet, lids.stet)
- No tap, jug or tool adds a unit to a lidded tank that's full to its rim, or whose air presses 100
  cells. A tank that's short of both limits can take more. (lids.stet, tank.stet)

**Siphons, and the push of a pump** (rules 3 and 10, in laws/siphons.stet)

- A hose takes water from a tank only by an end that's under water, and only while the unbroken column
  from there ends below that tank's surface. If the column reaches into another tank, that one's surface
  is lower too. Trapped air shifts those limits by no more than the difference in its pressure at the two
  ends. A running pump raises them by no more than its strength, and only along its arrow. (physics.stet)
- The one exception is a chain of hoses through lidded tanks, which can relay water as if it were one
  hose. Each hose in it is full, isn't pinched, has both ends under water and has no valve against the
  flow. The water goes from an open tank to a lower one, counting each pump on the way once. (physics.stet)
- A push moves each parcel on by one, and none overtakes another. No slide that's picked takes water
  uphill through empty hose, so none skips the climb to a high point. (hose.stet, slugs.stet)
- A full hose passes on the whole difference in pressure, plus its pump's strength, if it moves at all.
  (flow.stet)

**A pump's limit** (rule 11, in laws/pumps.stet)

- While the front of any water is about to climb more than a pump's strength above the source, the hose
  has no drive along the pump's arrow. Trapped air shifts that limit as above. Nor has it any while the
  next parcel out is water, and the opening or the surface over it is higher than that. The exception is
  an end under water, if the inlet is in no tank. (flow.stet)

**Valves** (rule 9, in laws/backflow.stet)

- A hose's parcels are never pushed along against its valve's arrow, by its own drive or in a relay.
  No slide of water and no venting of air reaches across a valve. (hose.stet, slugs.stet, vents.stet)
- Count each side of a valve along with the tank there, unless both ends are in the same one. When that
  hose has its turn in a step, the side behind the valve gains no water, nor any air if its tank has a
  lid. The side that it points to loses neither, if its tank has a lid. (current.stet)

**Levels** (rule 4, in laws/levels.stet)

- A full hose that isn't pinched, with both ends under water in open tanks, has no drive exactly when
  the two surfaces are within 0.07 of a cell of where its pump would hold them, or when its valve is
  against the flow. With no pump running, that's level. Otherwise each move takes one unit from the tank
  that's too high, if it has any, to the other. (flow.stet, current.stet)
- Any two tanks on a bench that are joined by such hoses with no drive and no valves, through however
  many other open tanks, are as far apart as the pumps between them add up to, within one cell. If
  there are valves and they all point at one of the two, that one is no lower than that. (laws/levels.stet)

**Air in hoses** (rules 5 and 6, in laws/locks.stet)

These cover air that's shut in by water. It isn't proved that a dry hose with one end in the air starts
to run.

- In every step, each hose that isn't pinched and has no drive is vented. That moves just the air which
  can get to an end that's under water, without going downhill or through a valve. So long as that end
  stays under water, this air comes one parcel nearer to it, or leaves and joins the room or the air
  under that tank's lid. (physics.stet, current.stet, vents.stet)

**Reloading**

- The text that's kept reads back as just the rig, total, example and pace that were written, and the
  mark of the change that they came from. (snapshot.stet)

**What those rest on**

- A tank's surface is as high as its water fills its rows, to a hundredth of a cell. (shape.stet)
- Under a lid, pressure times room is the amount of air, as Boyle's law has it. That's to a hundredth
  of a cell, up to a limit of 12.5 atmospheres above the room's. (tank.stet)
- Each end and prick of a hose opens into the tank that it's in now, whatever has been moved.
  (laws/apparatus.stet, bench.stet)

## What's checked as it runs

- A bench takes no more than 15 tanks, which the proof of levels needs. It checks that whenever a tank
  is added, and would panic at a sixteenth. It's proved that no press, drag or release asks for one.
- Each part of a pricked hose has at least one parcel.
- A tank whose rim is dragged is at least 4 cells high to begin with.
- At each reload, the rig's water and air have to add up to the unit, just as they were kept. It also
  has to keep the bench's other rules, such as the gap between tanks, and have no number so large that
  a step would choke on it. (`Bench.reopen`, soundness.stet)

## What's only tested

Most of these are tried on random rigs as well as on fixed ones.

- Siphons run, and tanks come to rest. A whole step, with its pushes, slides and venting together, gets
  no water past a dry high point. (siphons.tests, crests.tests)
- All the air gets out of a hose with no high point, so that its tanks come level, and caught air stays.
  (leveling.tests, locks.tests)
- Open tanks come level through lidded ones, or as far apart as their pumps and valves should hold them.
  (relays.tests, pump.tests, valve.tests)
- A pump drives air and a broken column. Step after step keeps rule 11 in a hose that began dry, and in
  its jets, its drips and the tanks that it fills. (pump.tests, lifts.tests)
- A valve is as free as plain hose along its arrow. That's proved only of full hoses between open tanks.
  (valve.tests)
- Air that a hose draws from under a lid goes into the hose, when its other end is in the room.
  (physics.tests)
- Water in flight gets into a tank, or out of it, only by an open mouth, at any speed. (drop.tests)
- The jug and each running tap do pour, a waiting tap starts again, and an erased hose's water is let go
  where it was. (lids.tests)
- Drops fly and land, bubbles and loose water slide, and dyes mix as they should.
- The helpers that the claims share with the code are right: which places are inside a tank, the sizes of
  its rows, which parcels and pinches belong to each part of a hose, and a hose's heights.
- Each tool does what it says, and none puts a pump or a valve on the other, an end or a prick. Each
  example does what it says too, and its amounts after a minute are checked to the unit. (tools/,
  limits.tests, examples.tests)
- A press picks up the right corner, the rim follows the pointer, and the earlier shape is the one that
  the tank had at the press. Tanks that pass the gap check are two cells apart. (tools/rim.tests,
  rims.tests, resizing.tests)
- Any rig that you can make passes a reload's checks and runs on the same, and rigs from earlier
  versions come back. The page keeps it when it should, from the window that was changed last.
  (snapshot.tests, reloads.tests, windows.tests)
- A press, a drag or a held key is one step of Undo at most. (undo.tests)
- The view takes in any rig, and holds still under the pointer. The bench is in sight, and every control
  and total within reach, on both sides of each size at which the layout changes. (sight.tests,
  sizes.tests)
- The picture shows water, hoses, streams, fittings, gauges, trapped air, bubbles, dye, shadows and
  creatures, on a software GPU. A pump spins only while something is going through it. (app.tests,
  plumbing.tests, scenery/traffic.tests)

## The code

It's all in site/src, but for site/style.css, whose opening comment says which window gets which layout.
A *stretch* is the part of a hose between two openings, which are its ends and its pricks.

| To learn | Read |
|-|-|
| What a rig is made of | rig.stet, and then tank.stet, hose.stet, pump.stet, valve.stet, tap.stet and drop.stet |
| Which way a stretch flows | flow.stet, which asks lifts.stet about a pump's limit |
| How a step moves the water | physics.stet, which runs each stretch by current.stet, and then relays.stet |
| What else happens in a stretch | slugs.stet for loose water, vents.stet for air, and openings.stet for what goes in and out |
| What a tool does | tools/, which turns gestures into the changes of change.stet, helped by lids.stet and rims.stet |
| How the books are kept | bench.stet, through which the page makes every change |
| How the rules are worded for the prover | laws/, which has a file for each subject, and their common terms in terms.stet |
| The page's state | session.stet, which pointer.stet, controls.stet, toolbox.stet and frames.stet drive |
| What's a step of Undo | history.stet |
| Which window's rig is kept, and how | keeping.stet, snapshot.stet and soundness.stet |
| What's only for show, and how it's all drawn | scenery/ and look/ |

Each .tests file is about one subject. The helpers that they share are in testing/: fixtures.tests has
the tanks and rigs, samples.tests has what the random tests draw, stepping.tests lets time pass, and
visits.tests works the page.

The page uses Stet's look, tabs, tooltips, toasts, shortcuts, icons and undo. It leaves out
extra/zoomable and extra/gestures, since the whole bench is fitted to the window and every drag
belongs to a tool. It uses `Storage` and not a slot, which would follow another window's saves.
