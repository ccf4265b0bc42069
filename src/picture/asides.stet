// What's drawn over the stage for the audience: who's doing what, and what nearly happened.
import markup
import /src/activity { Activity }
import /src/near_miss { NearMiss }
import /src/plan { Plan, Square }
import /src/scene { Role }
import /src/show { Show }
import /src/sight
import ./ink { Lettering, black, side }
import ./reel { Reel }

const shoe: Html = """
  <path d='M-11 -5h8l3 4q11 1 11 6v2h-22z' fill='#8a5a32' stroke='#231b16' stroke-width='1.2' stroke-linejoin='round'/>
  <path d='M0 -2c-9 -11 3 -12 0 0c13 -4 7 -13 0 0l6 5M0 -2l-4 6' fill='none' stroke='#231b16' stroke-width='1.2'>
  <animateTransform attributeName='transform' type='rotate' values='-16 0 -2;16 0 -2;-16 0 -2' dur='400ms' repeatCount='indefinite'/>
  </path>
  """

// `top` and `bottom` are in the stage's units, and may lie beyond the plan.
data Bubble { top: Int, bottom: Int, drawing: Html }

// A label for someone who's standing still on `tick`. It goes on the side away from the other.
fn bubble(show: Show, role: Role, tick: Int, words: Str, icon: Html? = none) -> Bubble {
  plan = show.scene.plan
  (own, other) = (show.pose(role, tick).square, show.pose(role.other(), tick).square)
  is_above = own.y < other.y or (own.y == other.y and role == :first)
  (x, y) = ink.middle_of(own)
  middle = if is_above { y - 39 } else { y + 39 }
  tail = if is_above { 9 } else { -9 }

  icon_width = if icon is none { 0 } else { 28 }
  guess = ink.text_width(words, 15)
  words_width = min(guess, 7 * side)
  width = words_width + icon_width + 16

  // It stays over the stage if it can.
  left = max(min(x - width / 2, plan.width * side - width), 0)

  // Wide letters may use the padding, and shrink if they'd still run out of the bubble.
  max_width = min(words_width, guess * (words_width + 16) / max(ink.close_text_width(words, 15), 1))
  style = Lettering { size: 15, max_width, color: black, anchor: :middle }
  picture: Html = if icon is some(sketch) {
    "<g transform='translate({left + 20} {middle + 1})'>{sketch}</g>"
  } else {
    ""
  }

  drawing: Html = """
    <path d='M{x - 6} {middle + tail}l6 {tail + tail / 2}l6 {-tail - tail / 2}z' fill='{ink.coat(role)}'/>
    <rect x='{left}' y='{middle - 13}' width='{width}' height='26' rx='10' fill='#fffdf6' stroke='{ink.coat(role)}' stroke-width='2'/>
    {picture}{ink.write(words, left + (width + icon_width) / 2, middle + 5, style)}
    """

  Bubble { top: middle - 14, bottom: middle + 14, drawing }
}

fn label(show: Show, role: Role, tick: Int, doing: Activity) -> Bubble? {
  neighbor = show.scene.neighbor(role)
  match doing {
    :starting => bubble(show, role, tick, neighbor.name)
    :errand(index) => bubble(show, role, tick, neighbor.errands[index].what)
    :tying_shoelace | :looking(_) => bubble(show, role, tick, "shoelace", shoe)
    :meeting => bubble(show, role, tick, "{show.scene.neighbor(role.other()).name}!")
    :walking | :turning | :finished => none
  }
}

// Each bubble, with the tick when it comes up and the tick when it's gone.
fn bubbles(show: Show, role: Role) -> List<(Int, Int, Bubble)> {
  var found = List<(Int, Int, Bubble)>(), tick = 0

  // A shoelace's label stays up through a look.
  doings = activity.activities(show, role)
  for run in doings.chunks_by(doing => if doing is :looking(_) { :tying_shoelace } else { doing }) {
    if label(show, role, tick, run[0]) is some(shown) { found.push((tick, tick + run.size, shown)) }
    tick += run.size
  }

  found
}

pub fn labels(show: Show, reel: Reel, role: Role) -> Html {
  Html.join(bubbles(show, role).map(((start, end, shown)) => reel.shown(start, end, shown.drawing)))
}

// How far the labels stick out above the plan and below it, in the stage's units.
pub fn overhang(show: Show) -> (Int, Int) {
  var above = 0, below = 0
  for role in Role.all {
    for (_, _, shown) in bubbles(show, role) {
      above = max(above, -shown.top)
      below = max(below, shown.bottom - show.scene.plan.height * side)
    }
  }

  (above, below)
}

// A path from the middle of `eye` to a part of the body on `target` that's in view from there.
fn glance(plan: Plan, eye: Square, target: Square) -> Text {
  :clear(aim) = sight.view_of(plan, eye, target) else panic("a near miss would be a sighting")
  (x, y) = ink.middle_of(eye)
  if eye == target { return "M{x} {y}L{x} {y}" }

  // A line that leads to a body is on it after as many steps, across and down, as its middle is.
  length = F64(side * eye.steps_to(target)) / F64(aim.run.abs() + aim.rise.abs())
  (end_x, end_y) = (F64(x) + length * F64(aim.run), F64(y) + length * F64(aim.rise))
  "M{x} {y}L{(100.0 * end_x).round() / 100.0} {(100.0 * end_y).round() / 100.0}"
}

// The late neighbor's outline where they would have been, and the glance that would have followed.
pub fn ghost(show: Show, miss: NearMiss) -> Html {
  late = miss.pose_if_late(show, miss.late)
  (x, y) = ink.middle_of(late.square)
  eye = miss.pose_if_late(show, miss.watcher).square
  target = miss.pose_if_late(show, miss.watcher.other()).square
  """
    <path d='{glance(show.scene.plan, eye, target)}' stroke='{ink.coat(miss.watcher)}' stroke-width='4' stroke-linecap='round' stroke-dasharray='0 9'/>
    <g transform='translate({x} {y}) rotate({45 * Int(late.facing) - 90})' fill='#fff' fill-opacity='.7' stroke='{ink.coat(miss.late)}' stroke-width='2' stroke-dasharray='4 2.5'>
    <ellipse cx='-2' rx='10.5' ry='17'/><ellipse cx='12' rx='6' ry='3.4'/><circle r='9.5'/>
    </g>
    """
}
