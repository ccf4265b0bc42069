// What nearly happened in each close call: the late neighbor's ghost, and a dotted glance.
import markup
import /src/near_miss { NearMiss }
import /src/plan { Plan, Square }
import /src/show { Show }
import /src/sight
import ./ink { side }
import ./reel { Reel }

// A path from the middle of `eye` to a part of the body on `target` that's in view from there.
fn glance(plan: Plan, eye: Square, target: Square) -> Text {
  :clear(aim) = sight.view_of(plan, eye, target) else panic("a near miss would be a sighting")
  (x, y) = ink.middle_of(eye)
  if eye == target { return "M{x} {y}L{x} {y}" }

  // A line that leads to a body is on it after as many steps, across and down, as its middle is.
  length = F64(side * eye.steps_to(target)) / F64(aim.run.abs() + aim.rise.abs())
  (end_x, end_y) = (F64(x) + length * F64(aim.run), F64(y) + length * F64(aim.rise))
  "M{x} {y}L{(100.0 * end_x).round() / 100.0} {(100.0 * end_y).round() / 100.0}"
}

// The late neighbor's outline where they would have been, and the glance that would have followed.
fn ghost(show: Show, miss: NearMiss) -> Html {
  late = miss.pose_if_late(show, miss.late)
  (x, y) = ink.middle_of(late.square)
  eye = miss.pose_if_late(show, miss.watcher).square
  target = miss.pose_if_late(show, miss.watcher.other()).square
  """
    <path d='{glance(show.scene.plan, eye, target)}' stroke='{ink.coat(miss.watcher)}' stroke-width='4' stroke-linecap='round' stroke-dasharray='0 9'/>
    <g transform='translate({x} {y}) rotate({45 * Int(late.facing) - 90})' fill='#fff' fill-opacity='.7' stroke='{ink.coat(miss.late)}' stroke-width='2' stroke-dasharray='4 2.5'>
    <ellipse cx='-2' rx='10.5' ry='17'/><ellipse cx='12' rx='6' ry='3.4'/><circle r='9.5'/>
    </g>
    """
}

// Each close call's ghost is up for just its freeze.
pub fn drawings(show: Show, reel: Reel) -> List<Html> {
  reel.freezes.filter_map(freeze => {
    :close_call(miss) = freeze.highlight else return none
    reel.shown_during([freeze.span], ghost(show, miss))
  })
}
