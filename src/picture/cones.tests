import /src/sight
import ./viewer { is_inside }

test "a shut door stops the view, and an open one doesn't" {
  plan = Plan.parse([".+."])
  eye = Square { x: 0, y: 0 }
  expect Set.of(View { eye, open_door: none }.outline(plan))
    == Set.of([(0, 0), (40, 0), (40, 40), (0, 40)])
  expect is_inside(View { eye, open_door: Square { x: 1, y: 0 } }.outline(plan), 100.0, 20.0)
}

test "a cone never covers anyone who's hidden" (walls: List<u8>, eye_index: u8) {
  var rows = List.filled(7, Text())
  for index in 0..49 {
    rows[index / 7].add(if walls.any(wall => Int(wall) % 49 == index) { "#" } else { "." })
  }

  plan = Plan.parse(rows.map(row => row[..]))
  eye = plan.squares()[Int(eye_index) % 49]
  outline = View { eye, open_door: none }.outline(plan)
  for target in plan.squares() {
    (x, y) = ink.middle_of(target)
    if plan.tile(target) == :floor and is_inside(outline, F64(x), F64(y)) {
      expect sight.screen_between(plan, eye, target) is none
    }
  }
}
