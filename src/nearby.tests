import ./labels { Label }

type Step = Int where -4 <= it <= 4
data Spot { x: Step, y: Step }

fn Spot.point(self) -> Point { Point { x: F64(@x), y: F64(@y), z: 0.0 } }

test "it finds just what trying every atom does" (spots: List<Spot>, center: Spot) {
  stray = Point { x: each(F64.infinity(), -F64.infinity(), F64.infinity() * 0.0), y: 0.0, z: 0.0 }
  model = spots.map(spot => Residue {
    label: Label { number: 1 },
    names: ["HOH"],
    is_hetero: true,
    other_points: [spot.point(), stray],
  })

  all = List<Size>.filled_by(model.size, i => i)
  expect Nearby(model, all).within(2.0, center.point()).sorted()
    == all.filter(i => spots[i].point().distance_to(center.point()) <= 2.0)
}
