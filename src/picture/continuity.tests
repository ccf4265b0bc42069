// Watches a whole SVG, and compares it with the printed script and list, tick by tick. It tells the
// time by the marker on the timeline. The checks are in continuity/, with a file for each subject.
import /src/printout { Call, CueLine, Printout }
import /src/proofreader
import /src/scene { Role }
import /src/scene_file
import ./continuity/building
import ./continuity/cones
import ./continuity/figures
import ./continuity/ghosts
import ./continuity/labels
import ./continuity/lettering
import ./continuity/screen { Screen, only }
import ./continuity/timeline
import ./viewer { Film }

const freeze_seconds = 1.7

// A part of the film that's only just longer than the rounding of its times.
const instant = 1e-6

pub fn expect_same_show(scene_text: Str, words: Printout, svg: Str, has_cones: Bool) {
  (scene, rows) = (scene_file.parse(scene_text), proofreader.rows_of(scene_text))
  film = Film.parse(svg)
  still = film.still()
  poster = Screen(still, 0.0)
  building.expect_building(poster, rows)
  figures.expect_figures(poster, words, 0)
  ghosts.expect_ghost(poster, rows, words, none)
  lettering.expect_call_list(poster, words)
  lettering.expect_lettering_in_its_columns(poster)
  for role in Role.all {
    lettering.expect_errand_list(poster, scene_text, scene, rows, role)
  }

  stops = film.stops_of(timeline.marker(poster))
  expect stops.size == words.ticks()
  for tick, (arrival, departure) in stops {
    for Sample { time, call, cue, is_over } in samples(film, words, tick, arrival, departure) {
      screen = Screen(film, time)
      figures.expect_figures(screen, words, tick)
      building.expect_doors(screen, rows, words, tick)
      ghosts.expect_ghost(screen, rows, words, call)
      lettering.expect_card(screen, scene, call, cue, is_over)
      timeline.expect_badge(screen, words, tick)
      timeline.expect_cue_marks(screen, words, tick)
      is_frozen = call is not none or cue is not none
      if is_frozen { labels.expect_nobody_covered(screen) }
      for role in Role.all {
        figures.expect_posture(screen, words, role, tick)
        if is_frozen {
          labels.expect_label_in_freeze(screen, Screen(film, arrival - instant), words, role, tick)
        } else {
          labels.expect_label(screen, words, role, tick)
        }

        lettering.expect_checks(screen, scene, words, role, tick)
        expect cones.wedges(screen, role).size == if has_cones { 1 } else { 0 }
        if has_cones { cones.expect_cone(screen, rows, words, role, tick) }
      }
    }

    for role in Role.all.filter(role => words.is_look(role, tick)) {
      // One label stays up from the tick before a look to the tick after it, but for freezes.
      elements = stops[tick - 1..tick + 2].map(stop => {
        only(labels.bubbles_of(Screen(film, stop.0 - instant), role)).element
      })

      expect elements[0] == elements[1] == elements[2]
    }

    if tick > 0 {
      screen = Screen(film, (stops[tick - 1].1 + arrival) / 2.0)
      figures.expect_mid_step(screen, words, tick)
      ghosts.expect_ghost(screen, rows, words, none)
      expect not screen.texts().has("Right on cue.")
    }
  }
}

// A time to look at the screen, and what should be on it.
data Sample { time: F64, call: Call? = none, cue: CueLine? = none, is_over: Bool = false }

// Both ends of each of the tick's freezes.
fn samples(film: Film, words: Printout, tick: Int, arrival: F64, departure: F64) -> List<Sample> {
  call = words.calls.first_where(listed => listed.tick == tick)
  cues = words.cues.filter(listed => listed.tick == tick)
  (has_card, is_last) = (call is not none or tick == 0, tick == words.ticks() - 1)
  expect (arrival < departure) == (has_card or is_last or not cues.is_empty())

  // The last card comes up on the last tick, but waits for that tick's own cards if it has any.
  var found = List<Sample>()
  if cues.is_empty() {
    found.push(Sample { time: arrival, call, is_over: is_last and not has_card })
    if arrival < departure {
      found.push(Sample { time: departure - instant, call, is_over: is_last })
    }

    return found
  }

  freeze = freeze_seconds / (film.seconds() else panic("the film moves"))
  var start = arrival
  if call is not none {
    found.append([Sample { time: start, call }, Sample { time: start + freeze - instant, call }])
    start += freeze
  }

  for cue in cues {
    found.append([
      Sample { time: start + instant, cue },
      Sample { time: start + freeze - instant, cue },
    ])
    start += freeze
  }

  if is_last {
    for time in [start + instant, departure - instant] {
      found.push(Sample { time, is_over: true })
    }
  } else {
    expect (departure - start).abs() < instant
  }

  found
}
