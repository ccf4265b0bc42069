// The labels that say who's doing what, and where each goes so that it hides nobody in a freeze.
import markup
import /src/activity { Activity }
import /src/plan { Plan, Square }
import /src/scene { Role }
import /src/show { Show }
import ./ink { Lettering, black, side }
import ./reel { Freeze, Reel, Span }

const shoe: Html = """
  <path d='M-11 -5h8l3 4q11 1 11 6v2h-22z' fill='#8a5a32' stroke='#231b16' stroke-width='1.2' stroke-linejoin='round'/>
  <path d='M0 -2c-9 -11 3 -12 0 0c13 -4 7 -13 0 0l6 5M0 -2l-4 6' fill='none' stroke='#231b16' stroke-width='1.2'>
  <animateTransform attributeName='transform' type='rotate' values='-16 0 -2;16 0 -2;-16 0 -2' dur='400ms' repeatCount='indefinite'/>
  </path>
  """

// How far a figure can reach from the middle of its square, which it does to bend over a shoelace.
const figure_reach = 25

// A bubble's outline is centered on its edge, so half of it sticks out.
const bubble_height = 26
const outline_width = 2

// From the middle of a bubble to the top or the bottom of its outline.
const bubble_reach = (bubble_height + outline_width) / 2

// From the middle of a figure to the middle of its bubble, which is then just clear of it.
const bubble_distance = figure_reach + bubble_reach

// A tail starts inside its bubble, this far from the middle.
const tail_inset = 9

// A label that's slid aside still reaches this far past the middle of its tail.
const tail_room = 14

// Words shrink if they'd be wider than this.
const max_words_width = 7 * side
const words_size = 15

// The room at each end of a bubble, and the room for an icon before its words.
const padding = 8
const icon_room = 28

// It's in the stage's units, and may lie beyond the plan.
data Area { left: Int, top: Int, right: Int, bottom: Int }

fn Area.overlaps(self, other: Area) -> Bool {
  @left < other.right and other.left < @right and @top < other.bottom and other.top < @bottom
}

fn area_of_figure(square: Square) -> Area {
  (x, y) = ink.middle_of(square)
  Area {
    left: x - figure_reach,
    top: y - figure_reach,
    right: x + figure_reach,
    bottom: y + figure_reach,
  }
}

// What a label says, and whose it is. Its owner stands on `square` for as long as it's up.
data Caption { role: Role, square: Square, words: Text, icon: Html? = none }

// A caption in one place. `area` leaves out the tail, which only leads to the owner.
data Bubble { area: Area, drawing: Html }

// `slide` is 0 to center it on its owner, and -1 or 1 to go as far left or right as its tail
// allows.
fn Caption.bubble(self, plan: Plan, is_above: Bool, slide: Int = 0) -> Bubble {
  (x, y) = ink.middle_of(@square)
  middle = if is_above { y - bubble_distance } else { y + bubble_distance }
  tail = if is_above { tail_inset } else { -tail_inset }

  icon_width = if @icon is none { 0 } else { icon_room }
  words_width = min(ink.text_width(@words, words_size), max_words_width)
  width = words_width + icon_width + 2 * padding

  // It stays over the stage if it can.
  wanted = x - width / 2 + slide * max(width / 2 - tail_room, 0)
  left = max(min(wanted, plan.width * side - width), 0)

  style = Lettering { size: words_size, max_width: words_width, color: black, anchor: :middle }
  picture: Html = if @icon is some(sketch) {
    "<g transform='translate({left + 20} {middle + 1})'>{sketch}</g>"
  } else {
    ""
  }

  drawing: Html = """
    <path d='M{x - 6} {middle + tail}l6 {tail + tail / 2}l6 {-tail - tail / 2}z' fill='{ink.coat(@role)}'/>
    <rect x='{left}' y='{middle - bubble_height / 2}' width='{width}' height='{bubble_height}' rx='10' fill='#fffdf6' stroke='{ink.coat(@role)}' stroke-width='{outline_width}'/>
    {picture}{ink.write(@words, left + (width + icon_width) / 2, middle + 5, style)}
    """

  area = Area {
    left: left - outline_width / 2,
    top: middle - bubble_reach,
    right: left + width + outline_width / 2,
    bottom: middle + bubble_reach,
  }

  Bubble { area, drawing }
}

fn caption_of(show: Show, role: Role, tick: Int, doing: Activity) -> Caption? {
  (neighbor, square) = (show.scene.neighbor(role), show.pose(role, tick).square)
  match doing {
    :starting => Caption { role, square, words: neighbor.name }
    :errand(index) => Caption { role, square, words: neighbor.errands[index].what }
    :tying_shoelace | :looking(_) => Caption { role, square, words: "shoelace", icon: shoe }
    :meeting => Caption { role, square, words: "{show.scene.neighbor(role.other()).name}!" }
    :walking | :turning | :finished => none
  }
}

// Where a label goes for one freeze, to keep off someone. With no bubble, it steps out.
data Dodge { freeze: Span, bubble: Bubble? }

// It's up from tick `start` to tick `end`, and in its `usual` place unless it's dodging.
data Label {
  caption: Caption,
  start: Int,
  end: Int,
  is_above: Bool,
  usual: Bubble,
  dodges: List<Dodge> = [],
}

// Each label goes on the side away from the other neighbor, as they stand when it comes up.
fn labels_of(show: Show, role: Role) -> List<Label> {
  var found = List<Label>(), tick = 0

  // A shoelace's label stays up through a look.
  doings = activity.activities(show, role)
  for run in doings.chunks_by(doing => if doing is :looking(_) { :tying_shoelace } else { doing }) {
    if caption_of(show, role, tick, run[0]) is some(caption) {
      (own, other) = (caption.square, show.pose(role.other(), tick).square)
      is_above = own.y < other.y or (own.y == other.y and role == :first)
      usual = caption.bubble(show.scene.plan, is_above)
      found.push(Label { caption, start: tick, end: tick + run.size, is_above, usual })
    }

    tick += run.size
  }

  found
}

// Another place for the label that's clear of all that's `taken`, on its own side if there's one.
fn Label.elsewhere(self, plan: Plan, taken: [Area]) -> Bubble? {
  for is_above in [@is_above, not @is_above] {
    for slide in [0, -1, 1] {
      bubble = @caption.bubble(plan, is_above, slide)
      if not taken.any(area => area.overlaps(bubble.area)) { return bubble }
    }
  }

  none
}

// Each neighbor's labels, in order.
pub type Labels { by_role: [List<Label>; 2] }

pub fn Labels.new(show: Show, reel: Reel) -> Labels {
  var labels = Labels { by_role: [labels_of(show, :first), labels_of(show, :second)] }
  for freeze in reel.freezes {
    labels.make_way(show.scene.plan, freeze, figures_in(show, freeze))
  }

  labels
}

// The room that both neighbors take in a freeze, and any ghost.
fn figures_in(show: Show, freeze: Freeze) -> List<Area> {
  var poses = Role.all.map(role => show.pose(role, freeze.highlight.tick()))
  if freeze.highlight is :close_call(miss) { poses.push(miss.pose_if_late(show, miss.late)) }
  poses.map(pose => area_of_figure(pose.square))
}

// Has any label that would cover one of the freeze's figures dodge them, and the other label too.
fn Labels.make_way(edit self, plan: Plan, freeze: Freeze, figures: [Area]) {
  tick = freeze.highlight.tick()
  var taken = copy figures, in_the_way = List<(Int, Int)>()
  for role, labels in @by_role {
    index = labels.partition_point(label => label.end <= tick)
    label = labels.get(index) else continue
    if label.start > tick { continue }
    if figures.any(figure => figure.overlaps(label.usual.area)) {
      in_the_way.push((role, index))
    } else {
      taken.push(label.usual.area)
    }
  }

  for (role, index) in in_the_way {
    edit label = @by_role[role][index]
    bubble = label.elsewhere(plan, taken)
    if bubble is some(moved) { taken.push(moved.area) }
    label.dodges.push(Dodge { freeze: freeze.span, bubble })
  }
}

pub fn Labels.drawing(self, reel: Reel, role: Role) -> Html {
  var parts = List<Html>()
  for label in @by_role[Int(role)] {
    breaks = label.dodges.map(dodge => dodge.freeze)
    parts.push(reel.shown(label.start, label.end, label.usual.drawing, breaks))
    for dodge in label.dodges {
      if dodge.bubble is some(moved) {
        parts.push(reel.shown_during([dodge.freeze], moved.drawing))
      }
    }
  }

  Html.join(parts)
}

// How far the labels stick out above the plan and below it, in the stage's units.
pub fn Labels.overhang(self, plan: Plan) -> (Int, Int) {
  var above = 0, below = 0
  for labels in @by_role {
    for label in labels {
      for area in label.dodges.filter_map(dodge => dodge.bubble?.area) + [label.usual.area] {
        above = max(above, -area.top)
        below = max(below, area.bottom - plan.height * side)
      }
    }
  }

  (above, below)
}
