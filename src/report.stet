// The show in words.
import unicode
import ./activity { Activity }
import ./near_miss { NearMiss }
import ./on_cue { OnCue }
import ./plan { Tile }
import ./scene { Neighbor, Role }
import ./show { Show }
import ./sight

fn describe(doing: Activity, neighbor: Neighbor) -> Text {
  match doing {
    :starting => "start"
    :walking => "walk"
    :errand(index) => neighbor.errands[index].what
    :turning => "turn"
    :tying_shoelace => "tie a shoelace"
    :looking(side) => "look {side.name}"
    :finished => "all done"
    :meeting => "meet at last"
  }
}

// A table of where each neighbor is, where they look and what they do, with a row for each tick.
pub fn script(show: Show) -> Text {
  var rows: List<List<Text>> = [["tick"]]
  for tick in 0..show.ticks() { rows.push(["{tick}"]) }
  for role in Role.all {
    neighbor = show.scene.neighbor(role)
    rows[0].append([neighbor.name, "facing", "doing"])
    for tick, doing in activity.activities(show, role) {
      pose = show.pose(role, tick)
      rows[tick + 1].append([pose.square.label(), pose.facing.name, describe(doing, neighbor)])
    }
  }

  unicode.format_table(rows, [])
}

// It's "Only a" if one square with one of these tiles is all that keeps the watcher from seeing the
// other, as both really stand and face.
fn article(show: Show, miss: NearMiss, tiles: [Tile]) -> Str {
  (watcher, hidden) =
    (show.pose(miss.watcher, miss.tick), show.pose(miss.watcher.other(), miss.tick))
  if sight.sees_without_one(show.scene.plan, tiles, watcher, hidden.square) {
    "Only a"
  } else {
    "A"
  }
}

// What saved them, as a silent film's title card would put it.
pub fn headline(show: Show, miss: NearMiss) -> Text {
  hidden = show.scene.neighbor(miss.watcher.other()).name
  match miss.gag {
    :two_doors => "One door closes just as another opens."
    :pillar => "{article(show, miss, [:pillar])} pillar stands between them."
    :door => "A door is shut just in time."
    :shut_door => "A shut door stands between them."
    :corner => "{article(show, miss, [:wall, :outside])} corner hides {hidden}."
    :turned_head if miss.is_bump() => "They miss each other by a whisker."
    :turned_head => "{show.scene.neighbor(miss.watcher).name} is looking the other way."
  }
}

pub fn what_if(show: Show, miss: NearMiss) -> Text {
  late = show.scene.neighbor(miss.late).name
  watcher = show.scene.neighbor(miss.watcher).name
  target = show.scene.neighbor(miss.watcher.other()).name
  upshot = if miss.is_bump() {
    "they would have bumped into each other"
  } else {
    "{watcher} would have seen {target}, {miss.distance.with_noun("step", "steps")} away"
  }

  "Had {late} been {miss.delay.with_noun("tick", "ticks")} late, {upshot}."
}

pub fn cue_sentence(show: Show, moment: OnCue) -> Text {
  (own, other) = (show.scene.neighbor(moment.role), show.scene.neighbor(moment.role.other()))
  errand = own.errands[moment.errand]
  cue = errand.cue else panic("only an errand with a cue begins on one")
  named = other.errands[cue.named]
  timing = match cue.timing {
    :after(_) => {
      last_tick = show.part(moment.role.other()).errand_starts[cue.named] + named.ticks - 1
      "{(moment.tick - last_tick).with_noun("tick", "ticks")} after {other.name} finishes"
    }
    :during => "during {other.name}'s"
  }

  "{own.name} begins \"{errand.what}\", {timing} \"{named.what}\"."
}

// It follows the closest calls, and is empty if the scene has no cues.
fn cues(show: Show) -> Text {
  lines = on_cue.find_all(show).map(moment => "Tick {moment.tick}: {cue_sentence(show, moment)}\n")
  if lines.is_empty() { "" } else { "\nCues\n{lines.join("")}" }
}

fn closest_calls(show: Show, misses: [NearMiss]) -> Text {
  proved require every miss in misses { near_miss.is_true_of(show, miss) }

  ending = if show.scene.meeting is none {
    "They never meet."
  } else {
    "They meet on tick {show.unseen_ticks}."
  }

  var text = "{show.scene.title}\n{show.unseen_ticks.with_noun("tick", "ticks")} unseen, with {misses.size.with_noun("close call", "close calls")}. {ending}\n"
  for rank, miss in near_miss.closest_first(misses) {
    text.add(
      "\n{"{rank + 1}".pad_start(2)}. Tick {miss.tick}: {headline(show, miss)}\n    {what_if(show, miss)}\n"
    )
  }

  text
}

// All that the command prints about a show: the closest calls, any cues, and perhaps the script.
pub fn list(show: Show, misses: [NearMiss], has_script: Bool) -> Text {
  proved require every miss in misses { near_miss.is_true_of(show, miss) }

  var words = closest_calls(show, misses) + cues(show)
  if has_script { words.add("\n{script(show)}") }
  words
}
