// Quick shows, for tests of what's printed and drawn.
import ./director { Budget }
import ./near_miss
import ./printout { Printout }
import ./report
import ./scene_file
import ./show { Show }
import ./sketch { Sketch }

pub const wash_day: Str = embed "../examples/wash-day.farce"
pub const corridor: Str = embed "../examples/corridor.farce"

pub data Rehearsal { scene_text: Text, show: Show, words: Printout }

// It's none if the scene can't be played.
fn of_scene(scene_text: Str, takes: Size) -> Rehearsal? {
  budget = Budget { draft_nodes: 100_000, takes, upsets_per_take: 1, width: 200 }
  scene = scene_file.parse(scene_text)
  show = director.direct(scene, 1, budget) catch _ { return none }
  printed = "{report.closest_calls(show, near_miss.find_all(show))}\n{report.script(show)}"
  Rehearsal { scene_text, show, words: Printout.parse(printed) }
}

pub fn of_example(scene_text: Str) -> Rehearsal {
  of_scene(scene_text, takes: 1) else panic("an example can be played")
}

// The first random scene that can be played, from this seed on. An odd seed gets the first draft,
// since a take narrows nearly every near miss to one tick.
pub fn of_sketch(seed: Int) -> Rehearsal {
  takes = if seed % 2 == 0 { 1 } else { 0 }
  for attempt in 0..100 {
    if of_scene(Sketch.new(seed +% attempt, 6, 4, max_errands: 3).text, takes) is some(played) {
      return played
    }
  }

  panic("some scene can be played")
}
