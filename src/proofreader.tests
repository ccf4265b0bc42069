// Holds the printed words to the rules, from the scene's text and the model of sight. It uses none
// of the code that checks a show or finds its near misses.
import ./plan { Square }
import ./pose { Facing, Pose }
import ./printout { Call, CueLine, Printout, Track }
import ./scene { Neighbor, Role, Scene }
import ./scene_file
import ./sight_model

// The rows of a scene's plan, which have to be indented by two spaces.
pub fn rows_of(scene_text: Str) -> List<Text> {
  lines = (scene_text.cut_text("plan\n").1 else panic("the scene has a plan")).lines()
  height = lines.find_where(line => not line.starts_with("  ")) else lines.size
  lines[..height].map(line => "{line[2..]}")
}

fn steps(from: Square, to: Square) -> Int { (to.x - from.x).abs() + (to.y - from.y).abs() }

fn either_sees(rows: [Text], one: Pose, other: Pose) -> Bool {
  sight_model.sees(rows, one, other.square) or sight_model.sees(rows, other, one.square)
}

// For words that were printed with --fidget, give those that are printed `without_looks` too.
pub fn expect_true_words(scene_text: Str, words: Printout, without_looks: Printout? = none) {
  (scene, rows) = (scene_file.parse(scene_text), rows_of(scene_text))
  unseen_ticks = words.ticks() - if scene.meeting is none { 0 } else { 1 }
  ending = if scene.meeting is none {
    "They never meet."
  } else {
    "They meet on tick {unseen_ticks}."
  }

  calls = words.calls.size.with_noun("close call")
  expect words.title == scene.title
  expect words.summary == "{unseen_ticks.with_noun("tick")} unseen, with {calls}. {ending}"

  plain = without_looks else words
  for role in Role.all {
    expect_true_track(rows, scene.neighbor(role), plain.tracks[Int(role)], unseen_ticks)
    if without_looks is not none {
      expect words.tracks[Int(role)] == fidgeting(rows, plain, role)
    }
  }

  for tick in 0..unseen_ticks {
    expect not either_sees(rows, words.pose(:first, tick), words.pose(:second, tick))
  }

  if scene.meeting is some(place) {
    (one, other) = (words.pose(:first, unseen_ticks), words.pose(:second, unseen_ticks))
    expect [one.square, other.square].has(place) and steps(one.square, other.square) == 1
    expect one.square.moved(one.facing.dx, one.facing.dy) == other.square
    expect other.square.moved(other.facing.dx, other.facing.dy) == one.square
  }

  for call in words.calls {
    expect call.tick < unseen_ticks
    expect_true_call(rows, words, call)
  }

  expect words.calls.map(call => (call.delay, distance_of(words, call))).is_sorted()
  expect_true_cues(scene, words)
}

// The ticks on which the script has a neighbor doing this. Their errands need different names.
fn ticks_of(words: Printout, role: Role, what: Str) -> List<Int> {
  List.filled_by(words.ticks(), tick => tick).filter(tick => words.doing(role, tick) == what)
}

// The script keeps every cue, and the list has just what the script shows.
fn expect_true_cues(scene: Scene, words: Printout) {
  var expected = List<CueLine>()
  for tick in 0..words.ticks() {
    for role in Role.all {
      (own, other) = (scene.neighbor(role), scene.neighbor(role.other()))
      errand =
        own.errands.first_where(listed => listed.what == words.doing(role, tick)) else continue
      cue = errand.cue else continue
      named = other.errands[cue.named].what
      (ticks, named_ticks) =
        (ticks_of(words, role, errand.what), ticks_of(words, role.other(), named))
      if ticks[0] != tick { continue }

      opening = "{own.name} begins \"{errand.what}\""
      sentence = if cue.timing is :after(limit) {
        gap = tick - named_ticks[named_ticks.size - 1]
        expect 1 <= gap <= (limit else gap)
        "{opening}, {gap.with_noun("tick")} after {other.name} finishes \"{named}\"."
      } else {
        expect ticks.all(worked => named_ticks.has(worked))
        "{opening}, during {other.name}'s \"{named}\"."
      }

      expected.push(CueLine { tick, sentence })
    }
  }

  expect words.cues == expected
}

fn expect_true_track(rows: [Text], neighbor: Neighbor, track: Track, unseen_ticks: Int) {
  start = track.poses[0]
  expect (track.name[..], start.square, track.doings[0][..])
    == (neighbor.name[..], neighbor.start, "start")
  expect start.facing == (neighbor.facing else start.facing)

  // There's an item for each tick of work, with the ticks of its errand that come before it.
  work = neighbor.errands.flat_map(errand => List.filled_by(Int(errand.ticks), i => (errand, i)))
  var worked = 0
  for tick in 1..track.poses.size {
    (from, to, doing) = (track.poses[tick - 1], track.poses[tick], track.doings[tick])
    expect steps(from.square, to.square) <= 1
    expect rows[to.square.y][to.square.x] is not '#' | 'o' | ' '
    if tick == unseen_ticks {
      expect doing == "meet at last"
      continue
    }

    expect (doing == "walk") == (from.square != to.square)
    if work.get(worked) is some((errand, ticks_in)) and (ticks_in > 0 or doing == errand.what) {
      expect doing == errand.what and to.square == errand.square
      expect to.facing == (errand.facing else to.facing)
      worked += 1
    } else if doing == "turn" {
      expect from.facing != to.facing
    } else if doing == "all done" {
      expect track.doings[tick..].all(later => later == doing)
    } else {
      expect doing is "walk" | "tie a shoelace"
    }
  }

  expect worked == work.size
}

// The looks that the rule asks of a script, whoever they'd see: a tick, a side and a facing for
// each.
pub fn looks_due(plain: Printout, role: Role) -> List<(Int, Str, Facing)> {
  runs = List
    .filled_by(plain.ticks(), tick => tick)
    .chunks_by(tick => (plain.doing(role, tick), plain.pose(role, tick).facing))
    .map(run => copy run)

  var looks = List<(Int, Str, Facing)>()
  for wait in runs.filter(run => plain.doing(role, run[0]) == "tie a shoelace") {
    ahead = plain.pose(role, wait[0]).facing
    var is_left = true
    for count in 4..wait.size by 4 {
      (dx, dy) = if is_left { (ahead.dy, -ahead.dx) } else { (-ahead.dy, ahead.dx) }
      facing = Facing.all.first_where(way => (way.dx, way.dy) == (dx, dy)) else panic("it's a way")
      looks.push((wait[count - 1], if is_left { "left" } else { "right" }, facing))
      is_left = not is_left
    }
  }

  looks
}

// What --fidget should make of a neighbor's columns of the script.
fn fidgeting(rows: [Text], plain: Printout, role: Role) -> Track {
  var track = copy plain.tracks[Int(role)]
  for (tick, side, facing) in looks_due(plain, role) {
    look = Pose { square: track.poses[tick].square, facing }
    if sight_model.sees(rows, look, plain.pose(role.other(), tick).square) { continue }
    track.poses[tick] = look
    track.doings[tick] = "look {side}"
  }

  track
}

fn distance_of(words: Printout, call: Call) -> Int {
  steps(words.pose_if_late(:first, call).square, words.pose_if_late(:second, call).square)
}

fn expect_true_call(rows: [Text], words: Printout, call: Call) {
  expect 1 <= call.delay <= 3
  for late in Role.all {
    for delay in 0..call.delay {
      poses = Role.all.map(role => words.replayed(role, call.tick, late, delay))
      expect not either_sees(rows, poses[0], poses[1])
    }
  }

  opening = "Had {words.name(call.late)} been {call.delay.with_noun("tick")} late"
  distance = distance_of(words, call)
  watcher = words.watcher(call) else {
    expect distance == 0 and call.what_if == "{opening}, they would have bumped into each other."
    expect is_true_headline(rows, words, call, watcher: call.late.other())
    return
  }

  target = watcher.other()
  expect sight_model.sees(
    rows,
    words.pose_if_late(watcher, call),
    words.pose_if_late(target, call).square,
  )
  expect distance > 0
  expect call.what_if
    == "{opening}, {words.name(watcher)} would have seen {words.name(target)}, {distance.with_noun("step")} away."
  expect is_true_headline(rows, words, call, watcher)
}

// A headline is about what really happens on the call's tick.
fn is_true_headline(rows: [Text], words: Printout, call: Call, watcher: Role) -> Bool {
  (eye, target) =
    (words.pose(watcher, call.tick).square, words.pose(watcher.other(), call.tick).square)
  if Facing.all.any(facing => sight_model.sees(rows, Pose { square: eye, facing }, target)) {
    // Looking away prevents no bump.
    if distance_of(words, call) == 0 {
      return call.headline == "They miss each other by a whisker."
    }

    return call.headline == "{words.name(watcher)} is looking the other way."
  }

  screens = rows[min(eye.y, target.y)..max(eye.y, target.y) + 1]
    .map(row => row[min(eye.x, target.x)..max(eye.x, target.x) + 1])
    .join("")

  left = words.pose_if_late(call.late, call).square
  entered = words.pose(call.late.other(), call.tick).square
  has_closed = rows[left.y][left.x] == '+' and not [eye, target].has(left)
  has_opened = rows[entered.y][entered.x] == '+'
    and words.pose(call.late.other(), call.tick - 1).square != entered
  (pose, hidden) = (words.pose(watcher, call.tick), words.name(watcher.other()))
  match call.headline {
    "One door closes just as another opens." => has_closed and has_opened
    "A door is shut just in time." => has_closed
    "A shut door stands between them." => screens.has('+')
    "Only a pillar stands between them." => would_see_without_one(rows, "o", pose, target)
    "A pillar stands between them." =>
      screens.has('o') and not would_see_without_one(rows, "o", pose, target)
    else => {
      is_only = would_see_without_one(rows, "# ", pose, target)
      call.headline == "{if is_only { "Only a" } else { "A" }} corner hides {hidden}."
        and (screens.has('#') or screens.has(' '))
    }
  }
}

// Rubs out each square that has one of these symbols in turn, anywhere on the plan.
fn would_see_without_one(rows: [Text], symbols: Str, watcher: Pose, target: Square) -> Bool {
  for y, row in rows {
    for x in 0..row.size {
      if not symbols.bytes.has(row[x]) { continue }
      var redrawn = copy rows
      redrawn[y] = "{row[..x]}.{row[x + 1..]}"
      if sight_model.sees(redrawn, watcher, target) { return true }
    }
  }

  false
}
