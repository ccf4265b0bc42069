// Reads back what the command prints with --script, as its user would.
import ./plan { Square }
import ./pose { Facing, Pose }
import ./scene { Role }

// One neighbor's columns of the script.
pub data Track { name: Text, poses: List<Pose> = [], doings: List<Text> = [] }

// One of the closest calls. `late` and `delay` are read from `what_if`.
pub data Call { tick: Int, headline: Text, what_if: Text, late: Role, delay: Int }

// A line under "Cues".
pub data CueLine { tick: Int, sentence: Text }

pub data Printout {
  title: Text,
  summary: Text,
  calls: List<Call>,
  cues: List<CueLine>,
  tracks: List<Track>,
}

pub fn Printout.parse(words: Str) -> Printout {
  paragraphs = words.trim_end().split_text("\n\n").map(paragraph => paragraph.lines())
  [title, summary] = paragraphs[0] else panic("the list has a title and a summary")
  tracks = read_script(paragraphs[paragraphs.size - 1])
  before_script = paragraphs[paragraphs.size - 2]
  has_cues = before_script[0] == "Cues"
  cues: List<CueLine> = if has_cues { before_script[1..].map(line => read_cue(line)) } else { [] }
  expect has_cues == not cues.is_empty()
  calls = List.filled_by(
    paragraphs.size - if has_cues { 3 } else { 2 },
    index => read_call(paragraphs[index + 1], index + 1, tracks),
  )
  Printout { title, summary, calls, cues, tracks }
}

fn number(text: Str) -> Int { text.to_int() else panic("'{text}' isn't a number") }

fn between(text: Str, opening: Str, closing: Str) -> Str {
  rest = text.strip_prefix(opening) else panic("'{text}' doesn't begin with '{opening}'")
  rest.cut_text(closing).0
}

fn cells(line: Str) -> List<Str> {
  line.split_text("  ").map(cell => cell.trim()).filter(cell => not cell.is_empty())
}

fn read_script(lines: [Str]) -> List<Track> {
  ["tick", first, "facing", "doing", second, "facing", "doing"] =
    cells(lines[0]) else panic("the script has a heading")

  var tracks: List<Track> = [Track { name: first }, Track { name: second }]
  for tick, line in lines[1..] {
    row = cells(line)
    expect row.size == 7 and number(row[0]) == tick
    for index, edit track in tracks {
      (x, some(y)) = row[1 + 3 * index].cut(',') else panic("a square is a column and a row")
      facing = Facing.from_name(row[2 + 3 * index]) else panic("a facing is a direction")
      track.poses.push(Pose { square: Square { x: number(x) - 1, y: number(y) - 1 }, facing })
      track.doings.push(row[3 + 3 * index])
    }
  }

  tracks
}

fn read_call(lines: [Str], rank: Int, tracks: [Track]) -> Call {
  [heading, what_if] = lines.map(line => line.trim()) else panic("a call has two lines")
  Call {
    tick: number(between(heading, "{rank}. Tick ", ":")),
    headline: heading.cut_text(": ").1 else panic("a call has a headline"),
    what_if,
    late: Role.all.first_where(role => tracks[Int(role)].name == between(what_if, "Had ", " been"))
      else panic("a call says who's late"),
    delay: number(what_if.cut_text(" tick").0.words().last() else ""),
  }
}

fn read_cue(line: Str) -> CueLine {
  CueLine {
    tick: number(between(line, "Tick ", ":")),
    sentence: line.cut_text(": ").1 else panic("a cue has a sentence"),
  }
}

pub fn Printout.ticks(self) -> Size { @tracks[0].poses.size }

pub fn Printout.name(self, role: Role) -> Str { @tracks[Int(role)].name }

pub fn Printout.pose(self, role: Role, tick: Int) -> Pose { @tracks[Int(role)].poses[tick] }

pub fn Printout.doing(self, role: Role, tick: Int) -> Str { @tracks[Int(role)].doings[tick] }

pub fn Printout.is_look(self, role: Role, tick: Int) -> Bool {
  @doing(role, tick) is "look left" | "look right"
}

// The pose on `tick` if the script is played again, with `late` dawdling at the start.
pub fn Printout.replayed(self, role: Role, tick: Int, late: Role, delay: Int) -> Pose {
  poses = @tracks[Int(role)].poses
  (List.filled(if role == late { delay } else { 0 }, poses[0]) + poses)[tick]
}

pub fn Printout.pose_if_late(self, role: Role, call: Call) -> Pose {
  @replayed(role, call.tick, call.late, call.delay)
}

// Who's said to have seen the other. A bump names nobody.
pub fn Printout.watcher(self, call: Call) -> Role? {
  Role.all.first_where(role => call.what_if.contains("late, {@name(role)} would have seen"))
}
