# Reviews

## 2027-01-09, of e97c36d, after rubies could be moved

One small bug was found. Nothing went wrong with a tick, a prediction or a move of a ruby.

### What was tried

All of it was on the built page, in Chromium.

- The ticket's seven cases, and each room at 320 to 1,000 pixels wide.
- About 700 random moves, skips, hatchings, strays, retirements and reloads. The bench, the
  forecast, the pairs, the question about retiring and the cabinet all agreed with a separate model.
- Moving a ruby by keyboard, at Whirring, near tick 10^15, and just before leaving or changing tabs.
- A save that's cut short, one that's replaced while in use, a full device and a killed browser.
- A hung window, and one left open on the program from before rubies moved, which couldn't save over
  a move. Two windows on plain http both tend the nest, as README.md says, but lost none of 20
  moves.
- Ten beetles at Whirring, which kept 60 frames a second in every room.

### Bug: two of a clutch can have the very same walk, though Step wasn't picked

**Input.** Take in a stray that has a wheel pegged like a founder's. It takes luck, but *Take in a
stray* gave this one, Fable. Its step wheel has 7 teeth with pegs on 1, 4, 5 and 6, all steering
right, just as Bramble's has. The two differ only in their rubies, on 6 and on 1. In a test, Fable
has swivel 5 and these gears:

    fit(:ladybird, [cut(7, [6, 4, 1, 5]), cut(7, [-2]), cut(17, [1, 17]), cut(23, [16, -8])])

Pair Bramble and Fable, pick Fable's turn wheel for Turn and Bramble's swivel, aim for a Hexagon,
and hatch.

**Right answer.** A clutch of one, since just one walk is open. README.md says that "each of the
young walks in its own way unless Step and Turn were both picked by hand", and that two wheels that
differ only in their rubies "don't count as variety".

**What it did.** Five times out of five it hatched two young, which step and turn on the same ticks
and draw the same hexagon. With no picks and no aim, 5 of this couple's 30 clutches drew a path
twice.

### For the owner to decide

1. **Should planning allow for moving a ruby?** It goes by where the rubies are now, so the warning
   about retiring can stay silent. In a new nest, move Tock's step ruby, and retire Rover and
   Bramble. Aiming for a Show-off says "No pair in the nest can breed this", and advises a stray or
   a go-between. The question about retiring Tock leaves out the Show-off. Yet one more press of
   *Move step ruby* makes it possible again, and only with Tock.
2. **Are young with the same footsteps different enough?** In a new nest, pair Tock and Dozy and aim
   for a Shuttle. All three young step to the same places on the same ticks, and differ only in how
   they spin between paces.
3. **Should a figure be named by its outline?** Pair Tock and Rover, and pick Rover's turn wheel for
   Step, Tock's step wheel for Turn and Tock's swivel. The paper shows a plain square, but the
   beetle doubles back along each side, so it's called a Pinwheel. Some Trefoils are plain triangles
   too.
4. **Are the losses that README.md names still acceptable?** Killing the browser lost two strays,
   taken in 3 and 5 seconds before. On a full device, once the notice was dismissed, a further stray
   brought no new one, and a reload dropped two strays and a move without asking.

## 2027-01-09, of 29d936b, looking where the last review didn't

Three bugs were found, in sound, clicking and drawing. None loses data or changes a tick or a
prediction. The program is the same as above, so that review's bug and questions still stand.

### What was tried

All but the last was on the release build, in Chromium.

- Every note that the music box starts, counted against the pegs, at Slow, Steady and Brisk.
- Clicks that are held as a hand holds them, while the beetles move. Touch, a phone on its side, a
  screen 1,920 pixels wide, and high contrast.
- Typing in the lists, shortcuts with a dialog open or a modifier down, and where the focus goes.
- A whole game, which filled all fifteen drawers from the founders by *Breed for this*.
- Leaving and coming back by Back, a frozen tab, one opened in the background, storage that's
  blocked or cleared in use, and two damaged saves in a row.
- Workers that are slow, missing or out of reach, and a single core.
- In a separate model, whether retiring one of the founders' young could put its own habit out of
  reach with no warning. It couldn't, for Comet and the six figures that were tried.

### Bug 1: the music box replays old ticks, even a flourish while the nest is paused

**Input.** In a new nest, pause, turn on the music box, and press Filigree's *Skip to it*. Let the
flourish on tick 362 ring out. Press *One tick*, and wait a second.

**Right answer.** Silence, since no peg trips a lever on tick 363. README.md says that the speaker
"turns the pegs into a music box". It allows for a skipped tick, but not for an extra one.

**What it did.** Five times out of five, it played all nine notes of the flourish again, a second
after the press, with the counter still on 363.

It happens in plain running too, in step with the saves. About once a second it plays the current
tick's notes a second time, and those of a tick from a second before. Filigree's ticks 308 to 466
have 87 notes, and at Steady it played 103. At Slow it played 29 for 16. The counter on the screen
never went back.

### Bug 2: a click on a beetle in the tray is lost if its flourish ends during the press

**Input.** In a new nest, pause, press Filigree's *Skip to it*, and put Tock on the bench. Press
*Play*, at once press the mouse on the glow beside Filigree in the tray, and let go in the same
place after the glow has gone.

**Right answer.** Filigree goes on the bench, since the press and the release were both on its
button.

**What it did.** Nothing, three times out of three. Ordinary clicks meet this too. Of 150 clicks of
a tenth of a second, on or just beside a Show-off, 5 were lost at Steady and 14 at Brisk.

### Bug 3: a beetle that's wound jumps back, and is drawn making its last move again

**Input.** In a new nest that's running at Slow, put Dozy on the bench. Press *Wind* just after the
others have begun a tick.

**Right answer.** Dozy stays still until tick 201. The note says "Wind it, and it goes on from this
very tick", and its turn on tick 200 has been made already.

**What it did.** With the counter still on 200, its gears jumped back a tooth and it swung from 210°
to 181° on the paper. It then made that turn again, over about 0.4 seconds. Only the drawing is
wrong.

### For the owner to decide

1. **Should the page work in high contrast?** With the system's colors forced to black on white, the
   Spring and Oil gauges vanish, and so do the words on a swivel that has been picked.
2. **Should *Breed for this* lapse once you've moved on?** It waits for the pairs to be counted. If
   you go to the hatchery and pick parts meanwhile, it clears them when the count ends. With ten
   beetles on one core, that takes a pick made within three seconds of opening the page. A slow
   download of the workers' script makes it longer, and holds up *Retire* too.
