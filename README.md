# A Nest of Clockwork Beetles

This is a web page on which you wind, oil and breed clockwork beetles. In each one a spring drives
four wheels, whose pegs make it step, turn, blink and open its wings. Its tooth counts decide
whether it walks a square, a snowflake or a rose window, and when two ruby pegs will line up for a
flourish. The young inherit wheels from both parents, and your goal is to breed all fifteen habits.

Your beetles live in the tray at the top, and there are three rooms below it. The **bench** shows
one beetle's gears through a glass back, traces its path, and rolls a score of its coming actions.
The **hatchery** pairs two beetles, and forecasts their young before you pay. The **cabinet** has a
drawer for each habit. The book button opens a handbook that lists the keys, and the speaker turns
the pegs into a music box.

The page is written in Stet, whose pages are experimental, and has been tried only in Chromium.

## Run it, and breed your first beetle

You need Stet, and Node 22.15 or later. Start the page from the top of this project:

    stet run --watch

1. Open http://127.0.0.1:8080. On a first visit, five beetles are in the tray.
2. Press *Cabinet*. It says "0 of 15 habits bred".
3. Press *Breed for this* on the Star's drawer. The hatchery opens with Filigree and Tock as the
   parents, and the forecast says "185 mixtures are open".
4. Press *Hatch a clutch*. Each of the young walks a Star, and has a name that's drawn at random.
5. Press *Keep* under the first of them, and then press *Watch*, which puts it on the bench.
6. Press *Finish the figure*, and the beetle draws the rest of its star at once.
7. Press *Cabinet*. The Star's drawer is filled, and has your beetle's name on it.

The beetles use up their springs as you read. If the hatchery says that the parents need spring or
oil, press *Wind and oil both*.

These commands check the program and publish it:

    stet prove --thorough               # proves the claims
    stet test --thorough --scripts      # runs the tests (needs Chromium and Python 3.10)
    stet release                        # writes the site to site/dist

## What's proved, and what's only tested

These are proved for every beetle, couple and tick:

- Each action, and a beetle's place and heading, follow exactly from whole tooth counts and peg
  positions, with no drift.
- A predicted flourish comes on the stated tick and no sooner, unless you move a ruby first.
- No beetle can be made whose gears don't mesh inside its shell. The fit is checked on every call.
- A hatchling has only its parents' parts, and has the picks and the aim that you set. No two of a
  clutch walk alike, unless you picked both Step and Turn.
- The forecast's counts are those that you'd get by building every mixture that the hatchery
  accepts.
- Starting from a new nest, a drawer is filled only by a beetle that you bred, and that has shown
  the habit.

The proofs stop where the page takes over. All that's drawn or heard is only tested, and so are the
clock, which rule a button calls, and nearly all of saving and of sharing a nest between windows.
Tests press the buttons, and read the drawings and the saved nest back.

Two things in the rules are also only tested, and the proofs take them on trust. One is that the
hatchery finds room for the gears when it should. The other is which name a figure gets, though
whether a path is a Ribbon is proved. The proofs cover calls that return, which leaves out a count
of ticks or paces that's too large for 64 bits.

## The rules

Each subject below gives its rules, and says which of them are proved. No others are.

### Ticks and paths

Each tick moves every wheel on by one tooth. A beetle faces one of the twelve hours of a clock, and
its place is kept as whole numbers of halves and of halves of √3, which are rounded only to be
drawn. A steering peg turns it left or right by its *swivel*, which is 1 to 5 hours. If a turn and a
step come on one tick, the turn is first.

A figure is named by how it's walked, so one that doubles back may look like a plainer one. A beetle
that never comes home gets a fresh sheet of paper when it reaches the edge.

**Proved**
- On any tick, a wheel's lever is tripped by just the peg that would be there if the wheel had been
  clicked round a tooth at a time, and its count of actions so far is the count of those trips.
- A beetle's place and heading on any tick are those that it would reach by walking there tick by
  tick, stepping by its first wheel and turning by its second. Each pace is one unit toward its
  hour. One that's home at the end of a cycle retreads its own footprints forever.
- "It's home after 84 paces, on tick 418" is true of any figure: that pace falls on that tick, the
  beetle is exactly home, and from then on it only retraces the figure. A ribbon isn't home after
  its stated repeat, and each repeat carries it just as far again.

It's **only tested** that a figure's stated length is its shortest repeat, and that the paper, the
score, the pegs, legs, eyes and wings are drawn to match, each from its own wheel.

### Running, winding and oiling

Each beetle counts its own ticks. One that runs down waits, and its predictions still hold once it's
wound. Dry gears use the spring twice as fast, but never change the timing. The nest rests while the
page is closed or hidden, and it opens paused for someone who has asked for less motion.

A beetle that's wound or oiled after running down, or that joins the nest, stays still until its
next tick, though the others are in mid-move. At the fastest speed, wings, eyes and flourishes are
drawn at rest so that they don't strobe, and a steady line on the glass names the beetle's latest
flourish, if it has had one.

**Proved**
- A run of any length leaves the count, the spring and the oil just as paying for one tick at a time
  would, so it doesn't matter how a run is split up.
- Running and skipping ahead change nothing about a beetle but its ticks, spring and oil.
- A skip moves just one beetle. It lands on exactly the tick that was asked for, if that's still to
  come and the spring lasts, and otherwise moves nothing.

### Who's in the nest

The tray holds up to ten beetles, and the last two can't be retired. There are no mutations, so only
a stray that you take in brings new wheels.

The question about retiring names each drawer that's empty as it's asked, that some pair can breed,
and that none could without this beetle. Hatchlings count only once they're kept.

**Proved**
- Only the beetle that's named can be retired, and a newcomer starts on tick 0.
- Winding, oiling, pairing, keeping a hatchling, taking in a stray, retiring and filling the cabinet
  never change the gears, the swivel or the count of ticks of a beetle that stays. This is proved
  for each of those in turn, so a new kind of change to the nest would need its own proof.
- A habit is said to need a beetle just when some pair can breed it, and every such pair has that
  beetle in it. Which drawers the question calls empty is only tested.

### Flourishes

A flourish comes when the ruby on the first wheel and the ruby on the last reach their levers on one
tick. Tick 0 is never a meeting, even if the rubies start at their levers. A flourish doesn't bend
the path. It opens the wings wider and for longer, but they're folded before their next peg comes.
The bench names the tick of the next one, and *Skip to it* goes there.

**Proved**
- If neither is moved, the rubies do line up on the predicted tick, and on none between now and
  then. Both are real pegs, which trip their levers on that tick.
- If the prediction is "never", they line up on no tick at all from those pegs.
- The stated rhythm, such as "every 230 ticks", gives all of a beetle's flourishes since a ruby was
  last moved, and no others. The count of flourishes so far and the tick of the latest follow that
  rhythm.

It's **only tested** that the page states those ticks, that the rubies are seen at their levers on
them and on no others after tick 0 or a move, and that the flourish, the line that names it and the
stars on the paper are drawn for them.

### Moving a ruby

*Move step ruby* and *Move wings ruby* each move that wheel's ruby on to another peg. It's free, and
it works on a beetle that's running, paused or run down. A button is out of use if its wheel has one
peg. The young get a wheel with its ruby where it is as they hatch, whichever job it takes.

A move never makes up a flourish that didn't happen. The note's count, the stars on the paper, the
line on the glass and the score give just the flourishes since a ruby was last moved, even if it was
moved back to where it began. Like tick 0, the tick of a move is never a meeting.

**Proved**
- The ruby goes to the next higher peg, or from the highest to the lowest, and stays put only if its
  wheel has no other. The pegs, the other wheels' rubies and the rest of the gears stay as they are,
  and so do the beetle's tick, spring and oil.
- On every tick, each lever is tripped by the same peg as before. So the beetle steps, turns, blinks
  and opens its wings on the same ticks, and steers the same way.
- No other beetle changes, and nor do the young that are waiting or the cabinet's specimens.

The buttons are **only tested**, and so is that the bench and the hatchery follow a move.

### Gears that fit

A search proposes a place for each axle, and the fit is checked in whole numbers on every call, and
again when a saved nest is read. Axles go only along twelve directions from each other, so the
search turns down about a third of the founders' mixtures, many of which would fit at another angle.

**Proved**
- No code can make a beetle that fails that check: each gear's axle is exactly the meshing distance
  from its driver's, the gear is clear of the rest, and it's inside the shell.
- In any beetle, no point that a tooth sweeps over is outside the shell, or is swept by a gear other
  than its neighbors in the train.

It's **only tested** that room is found whenever there is any along those directions, and that the
glass back shows the fit. Tests measure the drawn outlines, for the founders, a clutch and many
strays: each gear has its count of teeth, they reach into its neighbors' gaps without crossing, and
they clear the other gears and the drawn shell.

### Hatching

Any beetle can be mother or father, and pairing takes spring and oil from both. You can pick each
part or leave it to chance, and an inherited wheel may take another job. The picker shows each
wheel's ruby in the two rows where it counts, Step and Wings.

A *mixture* says which of the couple's eight wheels takes each job, and whose swivel and shell the
young get. It's *fair* if it has a wheel from each parent, and none twice. It's *open* if it's fair,
fits its shell, follows the picks and has the whole aim.

A new clutch replaces the young that weren't kept. The hatchery warns of that, and doesn't ask. A
press of *Hatch a clutch* within half a second of a hatching does nothing.

Two young *walk alike* when they step on the same ticks, and turn on the same ticks, the same way
and by the same angle. That's so whatever their wheels look like, and wherever their rubies are.
Young that turn differently between the same paces count as different walks.

**Proved,** where "fair" and "fits" mean that the hatchery's own check and search accept it
- Every hatchling comes from an open mixture. So each of its wheels is one of its parents', peg for
  peg, with at least one from each and none given twice, and its swivel and shell are a parent's
  too. It has each part that was picked, and the whole aim.
- A couple with enough spring and oil hatches whenever a mixture is open. Otherwise the reason
  that's given is true. It's the first of these that applies: the picks are unfair, nothing fits,
  nothing that fits has the aim, or a parent wants spring or oil.
- A pairing that's refused changes nothing, and one that isn't costs only the two parents.
- No clutch is hatched with two that walk alike, unless Step and Turn were both picked by hand. Two
  that don't walk alike differ on some tick in their place or their heading.
- The hatchery's search gives fewer than three young only if it has one for each walk that's open.
  So an aim that leaves just one walk gives a clutch of one, unless Step and Turn were both picked.
- A hatchling that's waiting can be kept whenever the nest has room, and keeping it changes none of
  its parts. It's then marked as kept, so it can't be kept twice, and the rest still wait.

It's **only tested** that no fair mixture is called unfair, and that with Step and Turn both picked,
young of one walk can still differ in their other wheels.

### Planning

You can aim for a figure, for one of Show-off, Comet and Wallflower, or for one of each. The aim
stays when the parents change, and *Reset* clears it with the picks. Planning is free, and no plan
is saved.

- The forecast counts the open mixtures, and those with each habit. Mixtures count separately even
  where parts are alike, and the counts aren't odds, since wheels tend to keep their jobs. It gives
  the path once Step, Turn and Swivel are picked, and the flourish once Step and Wings are, even if
  nothing is open.
- A cross marks a part that's a dead end, and the dice are never marked. Pressing a wheel takes it
  from any other job that it was picked for, and the marks allow for that.
- An aim lists every pair in the nest that can breed it, whatever their picks, spring and oil.
  Pressing a pair, or a drawer's *Breed for this*, makes the earlier beetle the mother and clears
  the picks.
- Workers count each pair as the page opens or a beetle joins, and again when a ruby on either is
  moved. The list says "Looking for pairs…" until they're done. *Breed for this* waits for them, and
  then replaces any aim and picks that were made meanwhile.
- All of it goes by where the rubies are now. Moving one may let a pair breed a Show-off or a
  Wallflower that it's said not to, and the question about retiring doesn't allow for that.

**Proved,** with "fair" and "fits" meant as they are for hatching
- The count of open mixtures, and of those with each habit, is what you'd get by building every
  mixture once and looking at that beetle's habits.
- Every hatchling has the very walk and rhythm that are worked out from the picks.
- The dead ends are just the unpicked parts whose pressing would leave nothing open.
- The list of pairs has just those with an open mixture, with their true counts, so it's empty only
  if no pair can. The most open mixtures come first, and ties are in tray order. No list can be made
  until every pair has been counted.
- Setting an aim, pressing a part or a pair, *Reset*, and working out what to say about retiring
  never save the nest.

It's **only tested** that the page shows those answers, for the beetles that are in the nest now,
and that each pair's count is worked out from the right two beetles. The same goes for which drawers
it calls empty, what pressing a part does to the other picks, that no pair is listed twice, that
swapping mother and father changes no count, and that the planning buttons do nothing else.

With ten beetles on four cores, counting the pairs took 0.6 to 0.8 seconds from opening the page,
and 0.2 for a newcomer or a moved ruby, and other answers took under 0.1. On one core the first
count took 1.5 to 3.4 seconds. Those times were measured by hand, and no test checks them.

### The cabinet

A figure is shown once it's drawn, and a ribbon after one repeat. A Show-off flourishes every 24
ticks or sooner, and a Comet every 400 or more. Each shows its habit by its first flourish. A
Wallflower never flourishes, and has shown that on the tick that's its two ruby wheels' tooth counts
multiplied. The drawer fills at the next save, which is within a second.

Once a ruby is moved, those three habits go by where the rubies are now, and have to be shown
afresh: by the first flourish after the move, or for a Wallflower, that many ticks after it. A
figure that's half drawn still counts, and a habit that was shown just before the move still gets
its drawer.

**Proved,** starting from a new nest
- A bred beetle is credited with just the habits that it has, each from the tick given above.
  Founders and strays get none, and a beetle counts as bred only if it came from a clutch.
- Once a ruby is moved, only the flourishes after that tick count. So a move never makes a Show-off,
  a Comet or a Wallflower count as shown already.
- Whatever goes in the cabinet is a bred beetle that has the habit, and has shown it.
- When the cabinet is brought up to date, each habit that a beetle in the nest has shown gets its
  drawer. No drawer is filled twice, and nothing that you can do to the nest empties one.

The first three cover any new kind of change to the nest too, and the last doesn't.

It's **only tested** that the page brings the cabinet up to date as it saves, that a move doesn't
put off a figure's drawer, and what the drawers show. The habits and specimens in a saved nest are
taken on trust, so editing one by hand can cheat.

### Saving

The nest is saved in the browser whenever you change it, about once a second while it runs, as you
leave, and before a window hands it over to another. A browser that's killed may lose the last
minute.

If the device has no room, the page warns you, and tries again each second. A change that's still
unsaved when another window takes over is dropped, and the window that held it says so and stops
showing it. Closing or reloading the window drops it too, with no further warning.

A saved nest that's damaged gives way to a new one, with a warning, and its text is kept in the
browser under "nest.unread". One that counts past 10^15 is taken to be damaged. An older save that
doesn't say where the rubies are opens with each on its wheel's first peg.

It's **proved** that a window saves only while it believes that it's the one that tends the nest.
The rest of saving is only tested.

### Several windows

One window tends the nest. It's the one that was last opened, reloaded or shown again, or in which
*Tend it here* was last pressed, and it keeps its own speed and pause. If it's closed or hidden, the
colony rests until a window takes over.

Every other window says that it has been taken over, and only watches. It follows the saved nest
about a second behind, and you can look round its beetles and rooms, and plan a clutch. Its clock
and music box stop, the buttons that would change the nest are out of use, its keys change nothing,
and an open question about retiring goes away.

The browser's locks settle which window that is. All of this is **only tested**, and has these
limits:

- Browsers give locks only to a page on https or localhost. On plain http every window tends the
  nest, and they can undo each other's changes. So can a window that's still open on a version of
  the page that took no locks.
- A window that's hung can't hand over, and nor can one that's put to sleep with a change unsaved.
  The next one says that it's waiting, until that one wakes or is closed.
- A window's last save can reach the next a few milliseconds after the lock does. A change that's
  made in that gap would replace it.

### The music box

The music box plays only the tick that the beetle on the bench has just reached, and plays it once,
in the window that ran it or skipped it there. It may skip a tick that shares a frame with the next,
and is silent while the nest runs at the fastest speed.

It's **proved** that only running the nest and skipping ahead can send a note to the speaker. That
those play just the right notes, once, is only tested. The tests record each note that's sent to the
speaker, but nobody has listened to it.

### Pressing, and high contrast

A press and a release in one compartment of the tray pick that beetle, in any room, whatever it does
meanwhile.

With the system's colors forced, each gauge shows its level, the parts can be read, and whatever is
picked takes the system's highlight. A path is in the color of text, thick for ink and thin for
pencil. A script measures each room's pixels, in black on white and in white on black.

## The code

| Where | What's there |
|-|-|
| site/src/rules/ | Wheels, meetings, shells, routes, breeding, forecasts, the clutch and the nest, with nearly all of the claims |
| site/src/rules/nest/ | The parts of the nest: pairing, newcomers, the cabinet's drawers, and reading a save |
| site/src/drawing/ | Plain functions from those rules to outlines, angles, sheets of paper and notes |
| site/src/state/ | The vars. `clock` runs the ticks and `colony` has the commands, and both go through `saving`. `tending` and `locks` settle which window may save |
| site/src/views/ | The HTML and SVG, with their styles. `study` works out what the tray and the bench draw of one beetle |
| site/src/*.tests | The page's tests, in a file for each subject. The tests of the rules and the drawing are beside their code |
| test/ | The script that checks high contrast |

The page uses Stet's look, icons, tabs, dialog, toasts, tooltips, shortcuts and extra/zoomable. It
leaves extra/data_table, since the score is a moving picture, the parts picker and the pairs are
buttons in a fixed order, and none has rows to sort or filter. It leaves extra/tree_view, since a
beetle records only the names of its two parents.
