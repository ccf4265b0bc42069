// Checks what each label says, where it points, and that it covers nothing that it shouldn't.
import /src/plan { Square }
import /src/printout { Printout }
import /src/scene { Role }
import ../ink
import ../viewer { Shape }
import ./geometry { Point, Rectangle, rounded }
import ./lettering
import ./screen { Screen, only, point_of, side }

const label_paper = "#fffdf6"

// From the middle of a figure to the tip of its nose, as it bends over a shoelace.
const nose_reach = 24.5

// From the middle of a body to a shoulder. A ghost's is the same, and no other ellipse is so wide.
const shoulder_reach = 17.0

pub fn bubbles_of(screen: Screen, role: Role) -> List<Shape> {
  screen.filled("rect", label_paper).filter(shape => shape.stroke == ink.coat(role))
}

pub fn expect_label(screen: Screen, words: Printout, role: Role, tick: Int) {
  bubbles = bubbles_of(screen, role)
  expected: Text = match words.doing(role, tick) {
    "walk" | "turn" | "all done" => {
      expect bubbles.is_empty()
      return
    }
    "start" => words.name(role)
    "tie a shoelace" | "look left" | "look right" => "shoelace"
    "meet at last" => "{words.name(role.other())}!"
    else => words.doing(role, tick)
  }

  bubble = only(bubbles)
  text = screen.shapes.first_where(shape => shape.element > bubble.element and shape.name == "text")
    else panic("a label has words")
  expect text.text == expected[..]
  lettering.expect_inside(screen, text, bubble)

  // It's just over or under its owner.
  Point { x, y } = screen.locate(screen.middle_of(bubble))
  owner = words.pose(role, tick).square
  expect (x - F64(owner.x)).abs() * side < screen.film.number(bubble, "width") / 2.0
  expect (rounded(y) - owner.y).abs() == 1
  expect_tail(screen, bubble, owner)
  expect_clear_of_lettering(screen, bubble)
}

// The tail starts in the bubble, and its tip is in the owner's square.
fn expect_tail(screen: Screen, bubble: Shape, owner: Square) {
  tail = only(screen.shapes.filter(shape => shape.element == bubble.element - 1))
  [x, y, run, rise, ..] = viewer.numbers_in(tail.path) else panic("a tail is a triangle")
  expect screen.box_of(bubble).has(point_of(tail.placement.moved(x, y)))

  tip = screen.locate(tail.placement.moved(x + run, y + rise))
  expect (rounded(100.0 * tip.x), rounded(tip.y)) == (100 * owner.x, owner.y)
}

// The title is above the label, the card below it and the errand lists to its right, and they're
// all in the picture.
fn expect_clear_of_lettering(screen: Screen, bubble: Shape) {
  title = screen.filled("text", ink.gold)[0]
  descenders = screen.middle_of(title).y + screen.film.number(title, "font-size") / 3.0
  card = screen.box_of(screen.card_frame())
  lists = only(screen.filled("text", ink.tint(:first))).placement
  label = screen.box_of(bubble)
  expect 0.0 < descenders < label.top and label.bottom < card.top < screen.film.view_box()[3]
  expect 0.0 < label.left and label.right < lists.x < screen.film.view_box()[2]
}

// A label only leaves the place that it had just `before` a freeze if it's in someone's way. It
// then keeps off the other label too, and only steps out if there's no room right above or below
// its owner.
pub fn expect_label_in_freeze(
  screen: Screen,
  before: Screen,
  words: Printout,
  role: Role,
  tick: Int,
) {
  expect_label(before, words, role, tick)
  usual = bubbles_of(before, role).first() else return expect_label(screen, words, role, tick)

  others = bubbles_of(screen, role.other()).map(bubble => screen.box_of(bubble))
  if bubbles_of(screen, role).first() is some(bubble) {
    expect_label(screen, words, role, tick)
    if bubble.element == usual.element { return }
    expect not others.any(other => other.overlaps(screen.box_of(bubble)))
  } else {
    opposite = screen.box_of(usual)
      .moved_down(2.0 * (screen.body(role).placement.y - screen.middle_of(usual).y))
    expect is_near_someone(screen, opposite) or others.any(other => other.overlaps(opposite))
  }

  expect is_near_someone(screen, screen.box_of(usual))
}

// Whether a neighbor or the ghost could reach into this box, by bending over a shoelace.
fn is_near_someone(screen: Screen, box: Rectangle) -> Bool {
  reach = nose_reach * screen.stage.scale
  screen.shapes
    .filter(shape => shape.name == "ellipse" and screen.film.number(shape, "ry") == shoulder_reach)
    .any(body => box.overlaps(Rectangle.around(point_of(body.placement), reach, reach)))
}

pub fn expect_nobody_covered(screen: Screen) {
  parts = body_parts(screen)
  for bubble in screen.filled("rect", label_paper) {
    expect not parts.any(part => part.overlaps(screen.box_of(bubble)))
  }
}

// The box around each part of the neighbors and the ghost. Only they have ellipses, and each of
// their circles moves with one.
fn body_parts(screen: Screen) -> List<Rectangle> {
  ellipses = screen.shapes.filter(shape => shape.name == "ellipse")
  circles = screen.shapes.filter(shape => {
    shape.name == "circle" and ellipses.any(ellipse => ellipse.placement == shape.placement)
  })

  (ellipses + circles).map(part => screen.box_around(part))
}
