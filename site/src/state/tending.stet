// Which window tends the nest. Every other one only watches.
import ./locks
import ./saving

type Duty = waiting | held_up | tending | watching

var duty = Duty.waiting
var is_shown = Window.is_visible()

pub live is_here = @duty == :tending
pub live is_elsewhere = @duty == :watching
pub live is_held_up = @duty == :held_up

pub fn take_over() {
  if @duty == :watching { @duty = :waiting }
  hold_turn.restart()
}

task take_over_when_shown {
  loop {
    await Window.wait_for(["visibilitychange"])
    @is_shown = Window.is_visible()
    if @is_shown { take_over() }
  }
}

task hold_turn {
  await locks.hold_turn()
  saving.hand_over()
  @duty = :watching
}

// A phone puts a hidden window to sleep, so it mustn't keep the pen for longer than it needs to.
task hold_pen {
  run while @duty != :watching and (@is_shown or saving.has_unsaved)

  await locks.hold_pen(on_held: () => @duty = :tending)
}

// The wait is usually too short to be worth mentioning.
task own_up_to_waiting {
  run while @duty == :waiting and @is_shown

  await sleep(1s)
  @duty = :held_up
}
