// What a beetle is made of, and the habits that follow from that.
import json { Json }
import ./cabinet { Feat }
import ./meeting { Rhythm }
import ./motor { Motor }
import ./route { Gait, Swivel }
import ./train { Train }
import ./wheel { Tick }

// The color of a beetle's enamel, in degrees round the color wheel.
pub type Hue = Int where 0 <= it < 360

// Everything that a beetle inherits. After hatching, only its rubies can be moved.
pub data Design { train: Train, swivel: Swivel, hue: Hue }

pub fn Design.gait(self) -> Gait {
  claim result.legs == @train.wheels[0] and result.steering == @train.wheels[1]
  claim result.swivel == @swivel

  Gait { legs: @train.wheel(:step), steering: @train.wheel(:turn), swivel: @swivel }
}

pub fn Design.swivel_degrees(self) -> Int { 30 * @swivel }

// A flourish comes when the rubies line up on the two wheels that are furthest apart in the train.
pub spec fn is_flourish(design: Design, tick: Int) -> Bool {
  meeting.are_lined_up(design.train.wheels[0], design.train.wheels[3], tick)
}

pub fn Design.flourishes_at(self, tick: Tick) -> Bool {
  claim result == is_flourish(self, tick)

  meeting.meet_at(@train.wheel(:step), @train.wheel(:wings), tick)
}

pub fn Design.next_flourish(self, after: Tick) -> Tick? {
  claim if result is some(tick) {
    tick > after
      and is_flourish(self, tick)
      and every sooner in after + 1..tick { not is_flourish(self, sooner) }
  }

  // It's a meeting of real pegs, which trip both levers on that tick.
  claim if result is some(tick) {
    @train.wheels[0].trips_at(tick) and @train.wheels[3].trips_at(tick)
  }

  claim if result is none {
    every tick: Int { not is_flourish(self, tick) }
  }

  meeting.next_meeting(@train.wheel(:step), @train.wheel(:wings), after)
}

pub fn Design.rhythm(self) -> Rhythm? {
  claim every tick: Tick {
    is_flourish(self, tick) == (result is some(found) and meeting.is_on_beat(found, tick))
  }

  meeting.rhythm(@train.wheel(:step), @train.wheel(:wings))
}

// The rhythm of rubies that were put where they are on this tick, and so didn't meet until later.
pub fn Design.rhythm_after(self, since: Tick) -> Rhythm? {
  claim every tick: Tick {
    (tick > since and is_flourish(self, tick))
      == (result is some(found) and meeting.is_on_beat(found, tick))
  }

  (try @rhythm()).after(since)
}

pub type Origin = founder | stray | bred(mother: Text, father: Text)

// Only a beetle that was bred in the nest has `feats`, so only those can fill the cabinet.
// `rubies_since` is the tick on which a ruby was last moved, or 0 if none has been.
pub data Beetle {
  key id: Int,
  name: Text,
  design: Design,
  origin: Origin,
  generation: Int = 1,
  motor: Motor = Motor {},
  feats: List<Feat> = [],
  rubies_since: Tick = 0,
}

pub Beetle is Json
