// Random scenes, which use every part of the format. Each is made twice, as a text and as the Scene
// that the text means, so that it can judge the reader too.
import random { Rng }
import ./plan { Plan, Square }
import ./pose { Facing }
import ./scene { Cue, Errand, Neighbor, Scene, Ticks, Timing }

pub data Sketch { text: Text, scene: Scene }

data Place { mark: Char, square: Square }

// The plan has to have at least four squares. Its first is a place, which fixes its margin.
pub fn Sketch.new(seed: Int, width: Size, height: Size, max_errands: Size) -> Sketch {
  var rng = random.new(seed)
  var squares = List.filled_by(width * height, at => Square { x: at % width, y: at / width })
  rng.shuffle(edit squares[1..])
  rng.shuffle(edit squares[..4])
  places =
    List.filled_by(4, index => Place { mark: ['A', 'B', 'm', '7'][index], square: squares[index] })
  rows = List.filled_by(height, y => {
    List
      .filled_by(width, x => {
        place = places.first_where(marked => marked.square == Square { x, y })
        "{place?.mark else Char("......++##o"[rng.below(11)])}"
      })
      .join("")
  })

  var text = "title Take {seed}\nplan\n  {rows.join("\n  ")}\n"
  first = write_neighbor(edit text, edit rng, "Ada", places[0], places, max_errands)
  second = write_neighbor(edit text, edit rng, "Mr. Quill", places[1], places, max_errands)
  var meeting: Square? = none
  if rng.chance(0.5) {
    place = places[rng.below(places.size)]
    text.add("meet at {place.mark}\n")
    meeting = place.square
  }

  plan = Plan.parse(rows.map(row => row[..]))
  Sketch { text, scene: Scene { title: "Take {seed}", plan, first, second, meeting } }
}

// The same scene, in which each errand has this chance of a cue. The cues may clash.
pub fn Sketch.with_cues(self, seed: Int, chance: F64) -> Sketch {
  var rng = random.stream(seed, 1), scene = copy @scene
  var lines = @text.lines().map(line => "{line}")
  write_cues(edit lines, edit rng, edit scene.first, @scene.second, chance)
  write_cues(edit lines, edit rng, edit scene.second, @scene.first, chance)
  Sketch { text: lines.join("\n") + "\n", scene }
}

fn write_cues(
  edit lines: List<Text>,
  edit rng: Rng,
  edit own: Neighbor,
  other: Neighbor,
  chance: F64,
) {
  for edit errand in own.errands {
    if other.errands.is_empty() or not rng.chance(chance) { continue }
    (named, limit) = (rng.below(other.errands.size), Ticks(1 + rng.below(5)))
    quoted = "\"{other.errands[named].what}\""
    (timing, words): (Timing, Text) = match rng.below(4) {
      0 => (:during, "during {quoted}")
      1 => (:after(none), "after {quoted}")
      else => (:after(limit), "after {quoted} within {limit}")
    }

    at = lines.find_where(line => line.starts_with("  {errand.what} at "))
      else panic("it's written")
    lines[at].add(" {words}")
    errand.cue = Cue { timing, named, line_number: at + 1 }
  }
}

fn write_neighbor(
  edit text: Text,
  edit rng: Rng,
  name: Str,
  home: Place,
  places: [Place],
  max_errands: Size,
) -> Neighbor {
  text.add("neighbor {name} at {home.mark}")
  var neighbor = Neighbor {
    name,
    start: home.square,
    facing: end_line(edit text, edit rng),
    errands: [],
  }

  for index in 0..rng.below(max_errands + 1) {
    (what, place) = ("chore {index} of {name}", places[rng.below(places.size)])
    ticks = Ticks(1 + rng.below(3))
    text.add("  {what} at {place.mark}")
    if ticks != 3 { text.add(" for {ticks}") }
    neighbor.errands.push(Errand {
      what,
      square: place.square,
      ticks,
      facing: end_line(edit text, edit rng),
    })
  }

  neighbor
}

// Sometimes gives the line a facing.
fn end_line(edit text: Text, edit rng: Rng) -> Facing? {
  chosen = Facing.all.get(rng.below(24))
  text.add(if chosen is some(facing) { " facing {facing.name}\n" } else { "\n" })
  chosen
}
