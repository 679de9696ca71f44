// A short handbook for new tinkerers.
import icons { Icon }
import widgets/dialog
import widgets/shortcuts
import ../state/keys

pub view Guide(on.close) {
  <dialog.Dialog class="guide" aria-label="The tinkerer's handbook" on.close={on.close()}>
    <header>
      <h2>"The tinkerer's handbook"</h2>
      <button class="ghost icon" aria-label="Close" on.click={on.close()}>
        <Icon name={icons.x}/>
      </button>
    </header>
    <div class="chapters">
      <Chapter title="Teeth keep time">
        "On each tick the spring moves every wheel on by one tooth, so a wheel of 14 teeth turns "
        "once in 14 ticks. When a peg reaches its wheel's lever, the beetle steps, turns, blinks or "
        "opens its wings. On the turning wheel, pale pegs steer right and dark pegs steer left."
      </Chapter>
      <Chapter title="Rubies make a flourish">
        "The first and last wheels each carry a ruby. A flourish comes when both reach their levers "
        "on the same tick. It's rarest when the two tooth counts are large and share no factor. A "
        "hollow star on the paper marks where the next one will be. “Move step ruby” and “Move "
        "wings ruby” at the bench each move a ruby on to its wheel's next peg, for free, which "
        "changes only the flourishes of that beetle and of young that hatch later."
      </Chapter>
      <Chapter title="Wind and oil">
        "A beetle stops when its spring runs down, and dry gears use the spring up twice as fast. "
        "Each beetle counts its own ticks, so a rest never puts it out of step."
      </Chapter>
      <Chapter title="Breed">
        "A hatchling gets four of its parents' eight wheels, with at least one from each, and a "
        "swivel that sets how sharply it turns. The step wheel, the turn wheel and the swivel "
        "decide its path. Strays bring new wheels. Can you fill the cabinet?"
      </Chapter>
      <Chapter title="Plan a clutch">
        "A mixture is one way to share out the parents' parts. It's open if it fits its shell, "
        "follows your picks and has your aim, and only open ones hatch. The forecast counts them by "
        "habit, but some are likelier than others, so the counts aren't odds. A cross marks a dead "
        "end: a part that would leave nothing open. Pick Step, Turn and Swivel to see the path, "
        "and Step and Wings to see the flourish. Planning is free, and Reset starts it over."
      </Chapter>
      <Chapter title="Find a pair">
        "Aim for a figure, a kind of flourish or both, and the hatchery lists every pair that can "
        "breed it. “Breed for this” on a drawer does that for you. If no pair can, take in a stray, "
        "or breed and keep a go-between with the parts that you need. Before a beetle retires, "
        "you're told which empty drawers can't be filled without it."
      </Chapter>
    </div>
    <shortcuts.Sheet commands={keys.commands}/>
  </dialog.Dialog>
}

view Chapter(title: Str, children: view()) {
  <div>
    <h3>{title}</h3>
    <p>children()</p>
  </div>
}
