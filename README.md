# A Nest of Clockwork Beetles

Wind, oil and breed clockwork beetles. In each one a spring drives four wheels, whose pegs make it
step, turn, blink and open its wings. Its tooth counts decide whether it walks a square, a snowflake
or a rose window, and when two ruby pegs will line up for a flourish.

- **The tray** holds up to ten beetles. Pick one to study it, or take in a stray for new wheels.
- **The bench** shows its gears through a glass back, traces its path, rolls a score of its coming
  actions, and names the tick of its next flourish. *Skip to it* goes there, and moving a ruby to
  another peg changes it.
- **The hatchery** pairs two beetles. Aim for a habit, leave each part to chance or pick it, read
  the forecast before you pay, and keep the young that you like.
- **The cabinet** has fifteen habits to breed for.

The book button opens a handbook with the keys, and the speaker turns the pegs into a music box. The
nest is saved in the browser about once a second and as you leave, and rests while the page is
closed or hidden.

It's written in Stet, whose pages are experimental. This one has been tried only in Chromium.

    stet run --watch                    # serves it at http://127.0.0.1:8080 (needs Node 22.15)
    stet prove --thorough               # proves the claims
    stet test --thorough --scripts      # runs the tests (needs Chromium and Python 3.10)
    stet release                        # writes the site to site/dist

## The rules that it keeps

Nearly all of the proofs are about site/src/rules. They cover calls that return, which leaves out a
count of ticks or paces that's too large for 64 bits. A save that counts past 10^15 is refused as
damaged, which is only tested. The proofs stop where the page takes over: nothing that's drawn is
proved, and nor is which rule a button calls. Tests press the buttons, and read the drawings and the
saved nest back.

Whether a path is a Ribbon is proved, but which name any other figure gets is only tested. The
proofs about aims, forecasts and drawers take those names on trust.

### Every action follows exactly from whole tooth counts and peg positions, with no drift

Each tick moves every wheel on by one tooth. A beetle faces one of the twelve hours of a clock, and
its place is kept as whole numbers of halves and of halves of √3, which are rounded only to be
drawn.

**Proved**
- On any tick, a wheel's lever is tripped by just the peg that would be there if the wheel had been
  clicked round a tooth at a time, and its count of actions so far is the count of those trips.
- A beetle's place and heading on any tick are those that it would reach by walking there tick by
  tick, stepping by its first wheel and turning by its second. Each pace is one unit toward its
  hour. One that's home at the end of a cycle retreads its own footprints forever.
- "It's home after 84 paces, on tick 418" is true of any figure: that pace falls on that tick, the
  beetle is exactly home, and from then on it only retraces the figure. A ribbon isn't home after
  its stated repeat, and each repeat carries it just as far again.
- A run of any length leaves the count, the spring and the oil just as paying for one tick at a time
  would, so it doesn't matter how a run is split up.
- Running and skipping ahead change nothing about a beetle but its ticks, spring and oil, and a skip
  moves no other beetle.
- Winding, oiling, pairing, keeping a hatchling, taking in a stray, retiring and filling the cabinet
  never change the gears, the swivel or the count of ticks of a beetle that stays. Only the beetle
  that's named can be retired, and a newcomer starts on tick 0. This is proved for each of those in
  turn, so a new kind of change to the nest would need its own proof.

**Only tested:** that a figure's stated length is its shortest repeat; that the paper, the score,
the pegs, legs, eyes and wings are drawn to match, each from its own wheel; and turning seconds into
ticks.

### The hatchery fits only gears that mesh inside the shell

A search proposes a place for each axle, and the fit is checked in whole numbers on every call, and
again when a saved nest is read.

**Proved**
- No code can make a beetle that fails that check: each gear's axle is exactly the meshing distance
  from its driver's, the gear is clear of the rest, and it's inside the shell.
- In any beetle, no point that a tooth sweeps over is outside the shell, or is swept by a gear other
  than its neighbors in the train.
- Every wheel of a hatchling is one of its parents' wheels, peg for peg, with at least one from each
  parent and none given twice. Its swivel and shell are a parent's too. Each part that was picked by
  hand is the one that it gets. Keeping it doesn't change any of them.
- A hatchling that's waiting can be kept whenever the nest has room. It's then marked as kept, so it
  can't be kept twice, and the rest of the clutch still wait.
- A pairing that's refused changes nothing, and one that isn't costs only the two parents.
- A couple with enough spring and oil hatches whenever the search finds room for a fair mixture that
  follows the picks and has the aim. Otherwise the reason that's given is true.
- All of this holds with any aim, and so do the cabinet's rules below.

**Only tested**
- That no fair mixture is called unfair, and that room is found whenever there is any along the
  twelve directions that the search tries from each axle. Axles go only along those, so it turns
  down about a third of the founders' mixtures, many of which would fit at another angle.
- That the glass back shows the fit. Tests measure the drawn outlines, for the founders, a clutch
  and many strays: each gear has its count of teeth, they reach into its neighbors' gaps without
  crossing, and they clear the other gears and the drawn shell.

### No two of a clutch walk alike, unless Step and Turn were both picked

Two young walk alike when they step on the same ticks, and turn on the same ticks, the same way and
by the same angle. That's so whatever their wheels look like, and wherever their rubies are. Young
that turn differently between the same paces count as different walks.

**Proved**
- No clutch that's hatched has two that walk alike, unless Step and Turn were both picked by hand.
  Two that don't walk alike differ on some tick in their place or their heading.
- The hatchery's search gives fewer than three young only if it has one for each walk that's open.

**Only tested:** that with both picked, young of one walk can still differ in their other wheels. A
clutch that was saved before this rule is left as it is.

### The forecast is exact, and planning changes nothing

You can aim for a figure, for one of Show-off, Comet and Wallflower, or for one of each. The aim
stays when the parents change, and *Reset* clears it with the picks. It isn't saved.

A *mixture* says which of the couple's eight wheels takes each job, and whose swivel and shell the
young get. Mixtures count separately even where parts are alike. One is *open* if it's fair, fits
its shell, follows the picks and has the whole aim. Only open mixtures hatch.

- The forecast counts the open mixtures, and those with each habit. They aren't odds, since wheels
  tend to keep their jobs. It gives the path once Step, Turn and Swivel are picked, and the flourish
  once Step and Wings are, even if nothing is open.
- An unpicked part is a dead end if pressing it would leave nothing open. Pressing a wheel takes it
  from any other job that it was picked for, and that's allowed for. The dice are never marked.
- With nothing open, the reason is the first of: unfair picks, nothing that fits, and nothing that
  fits has the aim. These come before any want of spring or oil.
- An aim doesn't change a clutch's variety, so one that leaves just one walk gives a clutch of one.
- An aim lists every pair in the nest that can breed it, whatever their picks, spring and oil. The
  most open mixtures come first, and ties are in tray order. Pressing a pair, or a drawer's *Breed
  for this*, makes the earlier beetle the mother and clears the picks.
- The question about retiring names each drawer that's empty as it's asked, that some pair can
  breed, and that none could without this beetle. Hatchlings count only once they're kept.
- *Breed for this* waits for the pairs to be counted, and then replaces any aim and picks that were
  made meanwhile.
- Planning is free, and works in a window that only watches.
- All of it goes by where the rubies are now. Moving one may let a pair breed a Show-off or a
  Wallflower that it's said not to, and the question about retiring doesn't allow for that.

**Proved,** where "fair" and "fits" mean that the hatchery's own check and search accept it
- The count of open mixtures, and of those with each habit, is what you'd get by building every
  mixture once and looking at that beetle's habits.
- Every hatchling comes from an open mixture and has the whole aim. It has the very walk and rhythm
  that are worked out from the picks.
- The dead ends are just the unpicked parts whose pressing would leave nothing open. With nothing
  open, the reason is the first that applies, and comes before spring and oil.
- The list of pairs has just those with an open mixture, with their true counts and in the order
  above, so it's empty only if no pair can. No list can be made until every pair has been counted.
- A habit is said to need a beetle just when some pair can breed it, and every such pair has that
  beetle in it.
- Setting an aim, pressing a part or a pair, *Reset*, and working out what to say about retiring
  never save the nest.

**Only tested:** that the page shows those answers, for the beetles that are in the nest now; that
each pair's count is worked out from the right two beetles; which drawers it calls empty; what
pressing a part does to the other picks; that no pair is listed twice; that swapping mother and
father changes no count; and that the planning buttons do nothing else.

Workers count each pair as the page opens or a beetle joins, and again when a ruby on either is
moved. The list says "Looking for pairs…" until they're done. With ten beetles on four cores that
took 0.6 to 0.8 seconds from opening the page, and 0.2 for a newcomer or a moved ruby, and other
answers took under 0.1. On one core the first count took 1.5 to 3.4 seconds. Those times were
measured by hand, and no test checks them.

### A predicted meeting of two pegs always happens on the stated tick

**Proved**
- If neither is moved, the rubies on the first and last wheels do line up on the predicted tick, and
  on none between now and then. Both are real pegs, which trip their levers on that tick.
- If the prediction is "never", they line up on no tick at all from those pegs.
- The stated rhythm, such as "every 230 ticks", gives all of a beetle's flourishes since a ruby was
  last moved, and no others. The count of flourishes so far and the tick of the latest follow that
  rhythm.
- Skipping ahead lands on exactly the tick that was asked for, if it's still to come and the spring
  lasts, and otherwise moves nothing.

**Only tested:** that the page states those ticks, that the rubies are seen at their levers on them
and on no others after tick 0 or a move, that the flourish is drawn on them, the line that names it,
and the stars on the paper.

### Moving a ruby changes one beetle's flourishes, and none of its other actions

*Move step ruby* and *Move wings ruby* each move that wheel's ruby to the peg on the next higher
tooth, or from the highest round to the lowest. It's free, it's saved, and it works on a beetle
that's running, paused or run down. A button is out of use if its wheel has one peg, and both are in
a window that only watches.

- The young get a wheel with its ruby where it is as they hatch, whichever job it takes. Those that
  have hatched already, and the cabinet's specimens, keep their own.
- A move never makes up a flourish that didn't happen. The note's count, the stars on the paper, the
  line on the glass and the score give just the flourishes since a ruby was last moved, even if it
  was moved back to where it began. Like tick 0, the tick of a move is never a meeting.

**Proved**
- The ruby goes to the next higher peg, or from the highest to the lowest, and stays put only if its
  wheel has no other. The pegs, the other wheels' rubies and the rest of the gears stay as they are,
  and so do the beetle's tick, spring and oil.
- On every tick, each lever is tripped by the same peg as before. So the beetle steps, turns, blinks
  and opens its wings on the same ticks, and steers the same way.
- No other beetle changes, and nor do the young that are waiting or the cabinet.
- A move never makes a Show-off, a Comet or a Wallflower count as shown already.

**Only tested:** the buttons, saving a move and opening an older save; that the bench and the
hatchery follow it, and show no flourish from before it; that it doesn't put off a figure's drawer;
and that a habit that was shown just before it still gets its drawer.

### One window tends the nest

It's the one that was last opened, reloaded or shown again, or in which *Tend it here* was last
pressed. It keeps its own speed and pause. Every other window says that it has been taken over, and
only watches: it follows the saved nest about a second behind, and you can look round its beetles
and rooms. Its clock and music box stop, its buttons and keys change nothing, and an open question
about retiring goes away.

A window saves before it hands over, so nothing is lost. The exception is a change that the device
still has no room for. The window that held it then says so, and stops showing it.

**Proved:** a window saves only while it believes that it's the one that tends the nest.

**Only tested:** that just one window believes so at a time, which the browser's locks settle; which
one it is; and all the rest above.

**Limits**
- Browsers give locks only to a page on https or localhost. On plain http every window tends the
  nest, and they can undo each other's changes. So can a window left open from before this rule.
- A window that's hung can't hand over, and nor can one that's put to sleep with a change unsaved.
  The next one says that it's waiting, until that one wakes or is closed.
- A window's last save can reach the next a few milliseconds after the lock does. A change that's
  made in that gap would replace it.
- If the tending window is closed or hidden, the colony rests until a window takes over.
- Closing or reloading a window drops a change that the device has no room for. The only warning
  is the earlier one, that it couldn't be saved.

### A drawer is filled only by a beetle that you bred, that has the habit, and has shown it

A Show-off flourishes every 24 ticks or sooner, and a Comet every 400 or more. Each shows its habit
by its first flourish. A figure is shown once it's drawn, and a ribbon after one repeat. A
Wallflower never flourishes, and has shown that on the tick that's its two ruby wheels' tooth counts
multiplied. The drawer fills at the next save, which is within a second.

Once a ruby is moved, those three habits go by where the rubies are now, and have to be shown
afresh: by the first flourish after the move, or for a Wallflower, that many ticks after it. A
drawer that's filled stays filled, and a figure that's half drawn still counts.

**Proved,** starting from a new nest
- A bred beetle is credited with just the habits that it has, each from the tick given above.
  Founders and strays get none, and a beetle counts as bred only if it came from a clutch.
- Once a ruby is moved, only the flourishes after that tick count.
- Whatever goes in the cabinet is a bred beetle that has the habit, and has shown it.
- When the cabinet is brought up to date, each habit that a beetle in the nest has shown gets its
  drawer. No drawer is filled twice, and nothing that you can do to the nest empties one.

The first three cover any new kind of change to the nest too, and the last doesn't.

**Only tested:** that the page brings the cabinet up to date as it saves, and what the drawers show.
The habits and specimens in a saved nest are taken on trust, so editing one by hand can cheat.

### The music box plays only the tick that the beetle has just reached, and plays it once

That's the beetle on the bench, in the window that ran it or skipped it there. The box may skip a
tick that shares a frame with the next, and is silent while the nest runs at the fastest speed.

**Proved:** only running the nest and skipping ahead can send a note to the speaker.

**Only tested:** that those play just the notes of the tick that's reached, once. The tests record
each note that's sent to the speaker, but nobody has listened to it.

### The rest

Saving and the controls are only tested, and so are these.

- A press and a release in one compartment of the tray pick that beetle, in any room, whatever it
  does meanwhile.
- A beetle that's wound or oiled after running down, or that joins the nest, stays still until its
  next tick, though the others are in mid-move.
- With the system's colors forced, each gauge shows its level, the parts can be read, and whatever
  is picked takes the system's highlight. A path is in the color of text, thick for ink and thin for
  pencil. A script measures each room's pixels, in black on white and in white on black.

## What the brief left open

- Each beetle counts its own ticks. One that runs down waits, and its predictions still hold once
  it's wound. Dry gears use the spring twice as fast, but never change the timing.
- Tick 0 is never a meeting, even if the rubies start at their levers.
- A steering peg turns the beetle left or right by its *swivel*, which is 1 to 5 hours of the clock
  and is inherited. If a turn and a step come on one tick, the turn is first.
- A figure is named by how it's walked, so one that doubles back may look like a plainer one.
- A flourish takes the ruby on the first wheel and the ruby on the last. It doesn't bend the path.
  It opens the wings wider and for longer, but they're folded before their next peg comes. The
  picker shows each wheel's ruby in those two rows, Step and Wings.
- There are no mutations, but an inherited wheel may take another job. Only strays bring new wheels.
- Pairing takes spring and oil from both parents, and any beetle can be mother or father. The last
  two beetles can't be retired.
- A new clutch replaces the young that weren't kept. The hatchery warns of that, and doesn't ask. A
  press of *Hatch a clutch* within half a second of a hatching does nothing.
- A beetle that never comes home gets a fresh sheet of paper when it reaches the edge.
- A save that fails is tried again each second. A saved nest that's damaged gives way to a new one,
  with a warning, and its text is kept in the browser under "nest.unread".
- A browser that's killed may lose the last minute.
- At the fastest speed, wings, eyes and flourishes are drawn at rest so that they don't strobe, and
  a steady line on the glass names the beetle's latest flourish, if it has had one.
- For someone who has asked for less motion, the page opens paused.

## The code

| In site/src | What's there |
|-|-|
| rules/ | Wheels, meetings, shells, routes, breeding, forecasts and the nest, with their claims |
| drawing/ | Plain functions from those rules to outlines, angles, sheets of paper and notes |
| state/ | The saved nest, which window tends it, the clock and the other vars |
| views/ | The HTML and SVG, each file with its own styles |

It uses Stet's look, icons, tabs, dialog, toasts, tooltips, shortcuts and extra/zoomable. It leaves
extra/data_table, since the score is a moving picture, the parts picker and the pairs are buttons in
a fixed order, and none has rows to sort or filter. It leaves extra/tree_view, since a beetle
records only the names of its two parents.
