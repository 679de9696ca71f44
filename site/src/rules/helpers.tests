import ./route { Gait, Swivel }
import ./wheel { Wheel }

pub fn wheel_of(teeth: Int, pegged: [Int]) -> Wheel {
  wheel.cut(teeth, pegged) else panic("this wheel can't be cut")
}

pub fn gait_of(legs: Wheel, steering: Wheel, swivel: Swivel) -> Gait {
  Gait { legs, steering, swivel }
}
