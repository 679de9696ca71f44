// A walk of each shape, to sketch on a drawer of the cabinet that's still empty.
import ../rules/figure { Shape }
import ../rules/route { Gait, Swivel }
import ../rules/wheel { Wheel }

pub table sample_gait(shape: Shape) -> Gait {
  :square    => gait(cut(6, [1]), cut(24, [24]), 3)
  :triangle  => gait(cut(6, [1]), cut(24, [24]), 4)
  :hexagon   => gait(cut(6, [1]), cut(24, [24]), 2)
  :ring      => gait(cut(6, [1]), cut(24, [24]), 1)
  :star      => gait(cut(6, [1]), cut(24, [24]), 5)
  :shuttle   => gait(cut(6, [1]), cut(24, [23, 24]), 3)
  :knot      => gait(cut(13, [7, 9]), cut(10, [4, 7, 8]), 2)
  :trefoil   => gait(cut(7, [1, 4, 6]), cut(13, [-3, -4, -7, 9]), 2)
  :pinwheel  => gait(cut(10, [5, 8]), cut(16, [8, 13, 15]), 5)
  :snowflake => gait(cut(14, [7, 10]), cut(12, [-5, -9]), 5)
  :rose      => gait(cut(10, [3, 9]), cut(14, [10]), 5)
  :ribbon    => gait(cut(6, [1, 4]), cut(24, [5, 11, -17, -23]), 3)
}

fn gait(take legs: Wheel, take steering: Wheel, swivel: Swivel) -> Gait {
  Gait { legs, steering, swivel }
}

fn cut(teeth: Int, pegged: [Int]) -> Wheel {
  wheel.cut(teeth, pegged) else panic("a sample's wheel can't be cut")
}

test "each sample has the shape that it stands for" {
  expect Shape.all.map(shape => figure.figure_of(route.Route(sample_gait(shape))).shape)
    == Shape.all
}
