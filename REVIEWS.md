# Reviews

## 2027-01-09, of e97c36d, after rubies could be moved

One small bug was found. Nothing went wrong with a tick, a prediction or a move of a ruby.

### What was tried

All of it was on the built page, in Chromium.

- The ticket's seven cases, and each room at 320 to 1,000 pixels wide.
- About 700 random moves, skips, hatchings, strays, retirements and reloads. The bench, the
  forecast, the pairs, the question about retiring and the cabinet all agreed with a separate model.
- Moving a ruby by keyboard, at Whirring, near tick 10^15, and just before leaving or changing tabs.
- A save that's cut short, one that's replaced while in use, a full device and a killed browser.
- A hung window, and one left open on the program from before rubies moved, which couldn't save over
  a move. Two windows on plain http both tend the nest, as README.md says, but lost none of 20
  moves.
- Ten beetles at Whirring, which kept 60 frames a second in every room.

### Bug: two of a clutch can have the very same walk, though Step wasn't picked

**Input.** Take in a stray that has a wheel pegged like a founder's. It takes luck, but *Take in a
stray* gave this one, Fable. Its step wheel has 7 teeth with pegs on 1, 4, 5 and 6, all steering
right, just as Bramble's has. The two differ only in their rubies, on 6 and on 1. In a test, Fable
has swivel 5 and these gears:

    fit(:ladybird, [cut(7, [6, 4, 1, 5]), cut(7, [-2]), cut(17, [1, 17]), cut(23, [16, -8])])

Pair Bramble and Fable, pick Fable's turn wheel for Turn and Bramble's swivel, aim for a Hexagon,
and hatch.

**Right answer.** A clutch of one, since just one walk is open. README.md says that "each of the
young walks in its own way unless Step and Turn were both picked by hand", and that two wheels that
differ only in their rubies "don't count as variety".

**What it did.** Five times out of five it hatched two young, which step and turn on the same ticks
and draw the same hexagon. With no picks and no aim, 5 of this couple's 30 clutches drew a path
twice.

### For the owner to decide

1. **Should planning allow for moving a ruby?** It goes by where the rubies are now, so the warning
   about retiring can stay silent. In a new nest, move Tock's step ruby, and retire Rover and
   Bramble. Aiming for a Show-off says "No pair in the nest can breed this", and advises a stray or
   a go-between. The question about retiring Tock leaves out the Show-off. Yet one more press of
   *Move step ruby* makes it possible again, and only with Tock.
2. **Are young with the same footsteps different enough?** In a new nest, pair Tock and Dozy and aim
   for a Shuttle. All three young step to the same places on the same ticks, and differ only in how
   they spin between paces.
3. **Should a figure be named by its outline?** Pair Tock and Rover, and pick Rover's turn wheel for
   Step, Tock's step wheel for Turn and Tock's swivel. The paper shows a plain square, but the
   beetle doubles back along each side, so it's called a Pinwheel. Some Trefoils are plain triangles
   too.
4. **Are the losses that README.md names still acceptable?** Killing the browser lost two strays,
   taken in 3 and 5 seconds before. On a full device, once the notice was dismissed, a further stray
   brought no new one, and a reload dropped two strays and a move without asking.
