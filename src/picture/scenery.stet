// The parts of the building that never move.
import markup
import /src/plan { Plan, Square, Tile }
import ./ink { Lettering, black, side }

// Two shades for each room's checkered floor.
const floor_colors = [
  ("#f4e7c8", "#ecdcb6"),
  ("#f3ecdc", "#e6ddc8"),
  ("#e9e8cb", "#dddcb8"),
  ("#f2e0c9", "#e9d2b6"),
  ("#e5e7d8", "#d7dbc8"),
]

// An outline of the squares that `is_included` picks, with one rectangle for each run in a row.
fn area_path(plan: Plan, is_included: fn(Square) -> Bool) -> Text {
  var path = ""
  for y in 0..plan.height {
    var run = 0
    for x in 0..=plan.width {
      if x < plan.width and is_included(Square { x, y }) {
        run += 1
      } else if run > 0 {
        path.add("M{(x - run) * side} {y * side}h{run * side}v{side}h{-run * side}z")
        run = 0
      }
    }
  }

  path
}

// Numbers the rooms, which doors and walls separate. The result is by each square's index.
fn number_rooms(plan: Plan) -> List<Int?> {
  var rooms: List<Int?> = List.filled(plan.area(), none)
  var count = 0
  for corner in plan.squares() {
    var pending: List<Square> = [corner]
    while pending.pop() is some(square) {
      if plan.tile(square) is not :floor | :pillar or rooms[plan.index(square)] is not none {
        continue
      }

      rooms[plan.index(square)] = count
      pending.extend(square.around())
    }

    if rooms[plan.index(corner)] == count { count += 1 }
  }

  rooms
}

pub fn floors(plan: Plan) -> Html {
  rooms = number_rooms(plan)
  var parts: List<Html> = [
    "<path fill='#d9c49a' d='{area_path(plan, at => plan.tile(at) == :door)}'/>\n",
  ]
  for number, (light, dark) in floor_colors {
    area = area_path(
      plan,
      at => rooms[plan.index(at)] is some(room) and room % floor_colors.size == number,
    )
    parts.push("""
      <pattern id='floor{number}' width='{2 * side}' height='{2 * side}' patternUnits='userSpaceOnUse'>
      <rect width='{2 * side}' height='{2 * side}' fill='{light}'/>
      <path d='M0 0h{side}v{2 * side}h{side}v{-side}H0z' fill='{dark}'/>
      </pattern>
      <path fill='url(#floor{number})' d='{area}'/>

      """)
  }

  for mark, square in plan.marks {
    (x, y) = ink.middle_of(square)
    letter = Lettering { size: 17, max_width: side, color: "#7d6845", anchor: :middle }
    parts.push(
      "<circle cx='{x}' cy='{y}' r='14' fill='#fffaf0' stroke='#b79f72' stroke-width='2'/>"
    )
    parts.push(ink.write("{mark}", x, y + 6, letter))
  }

  Html.join(parts)
}

// The edges at which a wall meets something else.
fn wall_edges(plan: Plan) -> Text {
  var path = ""
  for square in plan.squares() {
    if plan.tile(square) != :wall { continue }
    (x, y) = (square.x * side, square.y * side)
    if plan.tile(square.moved(0, -1)) != :wall { path.add("M{x} {y}h{side}") }
    if plan.tile(square.moved(0, 1)) != :wall { path.add("M{x} {y + side}h{side}") }
    if plan.tile(square.moved(-1, 0)) != :wall { path.add("M{x} {y}v{side}") }
    if plan.tile(square.moved(1, 0)) != :wall { path.add("M{x + side} {y}v{side}") }
  }

  path
}

// A pillar blocks its whole square, so it stands on a plinth of that size.
fn pillar(square: Square) -> Html {
  (x, y) = ink.middle_of(square)
  """
    <g transform='translate({x} {y})' stroke='{black}' stroke-width='2'>
    <rect x='-19' y='-19' width='38' height='38' rx='2' fill='#a8946f'/>
    <circle r='16' fill='#efe6d2'/>
    <circle r='12.5' fill='none' stroke='#a8946f' stroke-width='5' stroke-dasharray='2 2.91'/>
    <circle r='7' fill='#fffaf0' stroke-width='1'/>
    </g>

    """
}

pub fn walls(plan: Plan) -> Html {
  pillars = plan.squares().filter(at => plan.tile(at) == :pillar).map(at => pillar(at))
  """
    <pattern id='bricks' width='20' height='20' patternUnits='userSpaceOnUse'>
    <rect width='20' height='20' fill='#6d5543'/>
    <path d='M0 5h20M0 15h20M5 5v10M15 0v5M15 15v5' stroke='#5a4536' stroke-width='1.5'/>
    </pattern>
    <path fill='url(#bricks)' d='{area_path(plan, at => plan.tile(at) == :wall)}'/>
    <path stroke='{black}' stroke-width='3' stroke-linecap='square' d='{wall_edges(plan)}'/>
    {pillars}
    """
}
