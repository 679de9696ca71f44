// What the views need to know about one beetle, worked out once for all that draw it.
import ../drawing/sheet { Sheet }
import ../rules/beetle { Beetle }
import ../state/clock

pub helper study(studied: Beetle) {
  pub live beetle = studied

  // The beetle changes on every tick, and these two only when a ruby is moved. The sheet and the
  // rhythm are slow to work out, so they read these and never the beetle itself.
  pub live design = studied.design
  live since = studied.rubies_since
  pub live sheet = Sheet(@design.gait())

  // This has just the flourishes since a ruby was last moved.
  pub live rhythm = @design.rhythm_after(@since)

  pub live tick = studied.motor.ticks
  pub live next_flourish = @design.next_flourish(@tick)
  pub live now = clock.now_for(studied)
  pub live stance = clock.stance_of(studied, @rhythm)
}
