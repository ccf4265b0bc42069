// Quick shows, for tests of what's printed and drawn.
import random
import ./director { Budget }
import ./fidget
import ./near_miss
import ./pose { Facing, Pose }
import ./printout { Printout }
import ./report
import ./scene_file
import ./show { Part, Show }
import ./sight
import ./sketch { Sketch }

pub const wash_day: Str = embed "../examples/wash-day.farce"
pub const corridor: Str = embed "../examples/corridor.farce"
pub const the_note: Str = embed "../examples/the-note.farce"

pub data Rehearsal { scene_text: Text, show: Show, words: Printout }

// It's none if the scene can't be played.
fn of_scene(scene_text: Str, takes: Size) -> Rehearsal? {
  budget = Budget { draft_nodes: 100_000, takes, upsets_per_take: 1, width: 200 }
  scene = scene_file.parse(scene_text)
  show = director.direct(scene, 1, budget) catch _ { return none }
  of_show(scene_text, show)
}

pub fn of_show(scene_text: Str, take show: Show) -> Rehearsal {
  printed = report.list(show, near_miss.find_all(show), has_script: true)
  Rehearsal { scene_text, show, words: Printout.parse(printed) }
}

pub fn Rehearsal.with_looks(self) -> Rehearsal { of_show(@scene_text, fidget.with_looks(@show)) }

pub fn of_example(scene_text: Str) -> Rehearsal {
  of_scene(scene_text, takes: 1) else panic("an example can be played")
}

// The first random scene that can be played, from this seed on. An odd seed gets the first draft,
// since a take narrows nearly every near miss to one tick.
pub fn of_sketch(seed: Int, cue_chance: F64 = 0.0) -> Rehearsal {
  takes = if seed % 2 == 0 { 1 } else { 0 }
  for attempt in 0..100 {
    written =
      Sketch.new(seed +% attempt, 6, 4, max_errands: 3).with_cues(seed +% attempt, cue_chance)
    if of_scene(written.text, takes) is some(played) { return played }
  }

  panic("some scene can be played")
}

// Two who wander at random, unseen, in a hall with every kind of obstacle. That needs no search, so
// the hall can be large enough for one thing to stand behind another. Dawdlers mostly stand still.
pub fn of_stroll(seed: Int, are_dawdling: Bool = false) -> Rehearsal {
  var rng = random.new(seed)
  rows = List.filled_by(7, y => {
    List
      .filled_by(10, x => match (x, y) {
        (2, 2) => "A"
        (7, 4) => "B"
        (0, _) | (9, _) => "."
        else => "{Char("................oo#+ "[rng.below(21)])}"
      })
      .join("")
  })

  scene_text = "plan\n  {rows.join("\n  ")}\nneighbor Ada at A\nneighbor Bert at B\n"
  scene = scene_file.parse(scene_text)
  var ada: List<Pose> = [Pose { square: scene.first.start, facing: :west }]
  var bert: List<Pose> = [Pose { square: scene.second.start, facing: :east }]
  while ada.size < 60 {
    (one, other) = (ada[ada.size - 1], bert[bert.size - 1])
    (next, other_next) =
      (wander(one, are_dawdling, edit rng), wander(other, are_dawdling, edit rng))
    if one.can_become(next, scene.plan)
        and other.can_become(other_next, scene.plan)
        and not sight.is_sighting(scene.plan, next, other_next)
        and not show.trade_places(one.square, next.square, other.square, other_next.square) {
      ada.push(next)
      bert.push(other_next)
    }
  }

  (first, second) =
    (Part { poses: ada, errand_starts: [] }, Part { poses: bert, errand_starts: [] })
  of_show(scene_text, Show.new(scene, first, second))
}

fn wander(from: Pose, is_dawdling: Bool, edit rng: random.Rng) -> Pose {
  if is_dawdling and rng.chance(0.7) { return from }
  square = from.square.around().get(rng.below(5)) else from.square
  Pose { square, facing: Facing.all[rng.below(8)] }
}
