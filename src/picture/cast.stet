// The two neighbors, seen from above, and the doors that they swing. Figures are drawn facing east.
import markup
import /src/activity { Activity }
import /src/plan { Plan, Square }
import /src/pose { Facing }
import /src/scene { Role }
import /src/show { Show }
import ./ink { black, side }
import ./reel { Reel }

const skin = "#f3c49c"

// An angle for each facing, chosen so that gliding from one to the next takes the short way round.
fn angles_of(facings: [Facing]) -> List<Int> {
  var angles = List<Int>(), angle = 0, previous = Facing.east
  for facing in facings {
    angle += 45 * previous.turn_to(facing)
    angles.push(angle)
    previous = facing
  }

  angles
}

pub fn head_angles(show: Show, role: Role) -> List<Int> {
  angles_of(show.part(role).poses.map(pose => pose.facing))
}

pub fn positions(show: Show, role: Role) -> List<(Int, Int)> {
  show.part(role).poses.map(pose => ink.middle_of(pose.square))
}

// The way that the neighbor stepped to reach this tick, if they did.
fn heading(show: Show, role: Role, tick: Int) -> Facing? {
  (from, to) = (show.pose(role, max(tick - 1, 0)).square, show.pose(role, tick).square)
  Facing.all.first_where(facing => from.moved(facing.dx, facing.dy) == to)
}

fn head(role: Role) -> Html {
  hat: Html = if role == :first {
    """
      <circle cx='-5' r='10' fill='#f0cf7a'/><circle cx='-5' r='5.5' fill='#f7e3a6' stroke='{ink.coat(role)}' stroke-width='2.5'/>
      <circle cx='-8' cy='-6' r='3.6' fill='#fff'/><circle cx='-8' cy='-6' r='1.3' fill='#e0a020' stroke='none'/>
      """
  } else {
    """
      <circle cx='-5' r='10' fill='#2e2a2c'/><circle cx='-5' r='6.5' fill='#454047'/>
      <path d='M-9 -1a4.5 4.5 0 0 1 4 -3.5' fill='none' stroke='#aaa2ad' stroke-linecap='round'/>
      """
  }

  """
    <ellipse cx='13' rx='5.5' ry='3.4' fill='#eba583'/><circle cx='2' r='9.5' fill='{skin}'/>
    <circle cx='8' cy='-4' r='3' fill='#fff' stroke-width='1'/><circle cx='8' cy='4' r='3' fill='#fff' stroke-width='1'/>
    <circle cx='9.2' cy='-4' r='.8' fill='{black}'/><circle cx='9.2' cy='4' r='.8' fill='{black}'/>
    {hat}

    """
}

// One foot and the opposite hand, which swing forward together. `flank` is -1 for the left foot.
fn limbs(show: Show, reel: Reel, doings: [Activity], flank: Int) -> Html {
  offsets = List.filled_by(show.ticks(), tick => {
    beat = if tick % 2 == 0 { flank } else { -flank }
    match doings[tick] {
      :walking => (9 * beat, 0)
      :errand(_) | :tying_shoelace => (9 + 3 * beat, 0)
      :starting | :turning | :looking(_) | :finished | :meeting => (2, 0)
    }
  })

  reel.moving(offsets, """
    <ellipse cx='1' cy='{6 * flank}' rx='7' ry='3.6' fill='#4a3425'/><circle cy='{-14 * flank}' r='3.6' fill='{skin}'/>
    """)
}

pub fn figure(show: Show, reel: Reel, role: Role) -> Html {
  doings = activity.activities(show, role)
  stances = List.filled_by(show.ticks(), tick => {
    // A look turns only the head.
    if doings[tick] is :looking(_) { return show.pose(role, tick - 1).facing }
    heading(show, role, tick) else show.pose(role, tick).facing
  })

  body = reel.turning(angles_of(stances), """
    {limbs(show, reel, doings, -1)}{limbs(show, reel, doings, 1)}
    <ellipse cx='-2' rx='10.5' ry='17' fill='{ink.coat(role)}'/>
    """)

  // The head bends forward over a shoelace.
  stoop = doings.map(doing => if doing == :tying_shoelace { (6, 0) } else { (0, 0) })
  turning_head = reel.turning(head_angles(show, role), reel.moving(stoop, head(role)))
  placed = reel.moving(
    positions(show, role),
    "<circle cx='2' cy='3' r='17' opacity='.16' stroke='none'/>{body}{turning_head}",
  )
  "<g id='{role.name}' stroke='{black}' stroke-width='1.5'>{placed}</g>\n"
}

// Whether the door is set in a wall that runs from west to east.
fn is_in_row(plan: Plan, door: Square) -> Bool {
  floors_beside = [(1, 0), (-1, 0)].count(((dx, dy)) => plan.tile(door.moved(dx, dy)) == :floor)
  floors_beside < [(0, 1), (0, -1)].count(((dx, dy)) => plan.tile(door.moved(dx, dy)) == :floor)
}

// For each tick, how far the door has swung. It's open while someone's in it, and is always pushed.
fn swings(show: Show, door: Square) -> List<Int> {
  var angles = List<Int>(), angle = 0
  for tick in 0..show.ticks() {
    match Role.all.first_where(role => show.pose(role, tick).square == door) {
      none => angle = 0
      some(role) => if heading(show, role, tick) is some(way) {
        angle = if way is :south | :west { 88 } else { -88 }
      }
    }

    angles.push(angle)
  }

  angles
}

fn door_at(show: Show, reel: Reel, door: Square) -> Html {
  (x, y) = ink.middle_of(door)
  leaf = reel.turning(swings(show, door), """
    <circle cx='{side - 9}' cy='-6' r='2.4' fill='{ink.gold}'/><circle cx='{side - 9}' cy='6' r='2.4' fill='{ink.gold}'/>
    <rect y='-4' width='{side - 2}' height='8' rx='1.5' fill='#b5702f'/>
    """)

  turn = if is_in_row(show.scene.plan, door) { 0 } else { 90 }
  "<g transform='translate({x} {y}) rotate({turn}) translate({1 - side / 2})'>{leaf}</g>\n"
}

pub fn doors(show: Show, reel: Reel) -> Html {
  plan = show.scene.plan
  leaves = plan.squares().filter(at => plan.tile(at) == :door).map(at => door_at(show, reel, at))
  "<g stroke='{black}' stroke-width='1.5'>{leaves}</g>\n"
}
