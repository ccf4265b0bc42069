// Lays out the whole picture as a frame of film, with the stage in it.
import markup
import /src/near_miss { NearMiss }
import /src/plan { Plan }
import /src/scene { Role }
import /src/show { Show }
import ./cards
import ./cast
import ./cones
import ./ghosts
import ./highlight
import ./ink { Lettering, black, cream, gold, side }
import ./labels { Labels }
import ./reel { Reel }
import ./scenery

const width = 1280
const margin = 70
const stage_top = 100
const stage_width = 850
const min_stage_height = 300
const max_stage_height = 620
const gap = 24

// A label may reach this far into the gap between the stage and the title or the card.
const label_reach = gap - 4

// Small plans aren't blown up beyond this.
const max_scale = 1.6

fn stage_scale(plan: Plan) -> F64 {
  to_fit =
    min(F64(stage_width) / F64(plan.width * side), F64(max_stage_height) / F64(plan.height * side))
  min(to_fit, max_scale)
}

// The room to add above or below a stage of this height, for labels that stick out of the plan by
// `overhang`. Moving the labels instead would put them over the other neighbor at a meeting.
fn room_for_labels(plan: Plan, height: Int, overhang: Int) -> Int {
  scale = stage_scale(plan)
  spare = (F64(height) - F64(plan.height * side) * scale) / 2.0 + F64(label_reach)
  lacking = (F64(overhang) * scale - spare).ceil().to_int() else panic("a plan has a size")
  max(lacking, 0)
}

fn stage(show: Show, labels: Labels, reel: Reel, y: Int, height: Int, has_cones: Bool) -> Html {
  plan = show.scene.plan
  scale = stage_scale(plan)
  left = F64(margin) + (F64(stage_width) - F64(plan.width * side) * scale) / 2.0
  top = F64(y) + (F64(height) - F64(plan.height * side) * scale) / 2.0
  views: List<Html> = if has_cones {
    Role.all.map(role => cones.cone(show, reel, role))
  } else {
    []
  }

  """
    <g transform='translate({left.to_fixed(1)} {top.to_fixed(1)}) scale({scale.to_fixed(5)})'>
    {scenery.floors(plan)}{views}{scenery.walls(plan)}{cast.doors(show, reel)}
    {ghosts.drawings(show, reel)}{cast.figure(show, reel, :first)}{cast.figure(show, reel, :second)}
    {labels.drawing(reel, :first)}{labels.drawing(reel, :second)}</g>

    """
}

fn film_strip(height: Int) -> Html {
  """
    <rect width='{width}' height='{height}' fill='{black}'/>
    <pattern id='sprockets' width='{width - 44}' height='44' patternUnits='userSpaceOnUse'>
    <rect x='12' y='14' width='20' height='16' rx='4' fill='{cream}' opacity='.75'/>
    </pattern>
    <rect width='{width}' height='{height}' fill='url(#sprockets)'/>

    """
}

fn placed(x: Int, y: Int, content: Html) -> Html {
  "<g transform='translate({x} {y})'>{content}</g>\n"
}

// Both lists go beside the stage, and shrink if they're taller than it.
fn errand_lists(show: Show, reel: Reel, height: Int) -> Html {
  left = margin + stage_width + gap
  list_width = width - margin - left
  first_height = cards.errand_list_height(show, :first)
  scale = min(1.0, F64(height) / F64(first_height + cards.errand_list_height(show, :second)))
  first = cards.errand_list(show, reel, :first, list_width)
  second = placed(0, first_height, cards.errand_list(show, reel, :second, list_width))
  placed(left, stage_top, "<g transform='scale({scale.to_fixed(4)})'>{first}{second}</g>")
}

pub fn svg(show: Show, misses: [NearMiss], has_cones: Bool) -> Text {
  proved require every miss in misses { near_miss.is_true_of(show, miss) }
  proved require every i in 1..misses.size { misses[i - 1].tick < misses[i].tick }

  plan = show.scene.plan
  reel = Reel.new(show.ticks(), highlight.find_all(show, misses))
  stage_height =
    (F64(plan.height * side) * stage_scale(plan)).to_int_clamped(min_stage_height, max_stage_height)
  inner_width = width - 2 * margin
  labels = Labels.new(show, reel)
  (above, below) = labels.overhang(plan)
  stage_y = stage_top + room_for_labels(plan, stage_height, above)
  cards_top = stage_y + stage_height + room_for_labels(plan, stage_height, below) + gap
  timeline_top = cards_top + cards.title_card_height + gap / 2
  calls_top = timeline_top + cards.timeline_height
  height = calls_top + cards.call_list_height(misses) + gap

  heading = Lettering { size: 42, max_width: inner_width, color: gold, anchor: :middle }
  layers: List<Html> = [
    film_strip(height),
    ink.write(show.scene.title, width / 2, 64, heading),
    errand_lists(show, reel, stage_height),
    placed(margin, cards_top, cards.title_cards(show, reel, inner_width)),
    placed(margin, timeline_top, cards.timeline(show, reel, inner_width)),
    placed(margin, calls_top, cards.call_list(show, misses, inner_width)),
    stage(show, labels, reel, stage_y, stage_height, has_cones),
  ]

  picture: Html = """
    <svg xmlns='http://www.w3.org/2000/svg' viewBox='0 0 {width} {height}' style='background:#231b16' font-family='Georgia, Liberation Serif, serif'>
    <title>{show.scene.title}</title>
    {layers}</svg>

    """

  picture.xml()
}
