// Checks where the two neighbors are drawn, and how they stand.
import /src/printout { Printout }
import /src/scene { Role }
import ./geometry { Point, rounded }
import ./screen { Screen, rounding }

const nose = "#eba583"

pub fn expect_figures(screen: Screen, words: Printout, tick: Int) {
  // No floor or wall is painted over a figure or a ghost.
  backdrop = screen.shapes.find_last_where(shape => shape.fill.starts_with("url("))
    else panic("there's a floor")
  expect not screen.shapes[..backdrop].any(shape => shape.name == "ellipse")

  noses = screen.filled("ellipse", nose)
  expect noses.size == 2 and noses.all(shape => screen.film.number(shape, "cx") > 0.0)
  for role in Role.all {
    expect screen.square_at(screen.body(role).placement) == words.pose(role, tick).square
    expect noses.any(shape => screen.pose_of(shape) == words.pose(role, tick))
  }
}

// The head is bent forward only over a shoelace, and a look turns the head without the body.
pub fn expect_posture(screen: Screen, words: Printout, role: Role, tick: Int) {
  (body, head) = (screen.body(role), screen.filled("ellipse", nose)[Int(role)])
  bend = (head.placement.x - body.placement.x).hypot(head.placement.y - body.placement.y)
  expect (bend > rounding) == (words.doing(role, tick) == "tie a shoelace")
  if words.is_look(role, tick) { expect screen.pose_of(body) == words.pose(role, tick - 1) }
}

// Halfway to `tick`, each is halfway to their square.
pub fn expect_mid_step(screen: Screen, words: Printout, tick: Int) {
  for role in Role.all {
    (from, to) = (words.pose(role, tick - 1).square, words.pose(role, tick).square)
    Point { x, y } = screen.locate(screen.body(role).placement)
    expect (rounded(100.0 * x), rounded(100.0 * y)) == (50 * (from.x + to.x), 50 * (from.y + to.y))
  }
}
