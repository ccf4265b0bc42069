// The show in words.
import unicode
import ./activity { Activity }
import ./scene { Neighbor, Role }
import ./show { Show }

fn describe(doing: Activity, neighbor: Neighbor) -> Text {
  match doing {
    :starting => "start"
    :walking => "walk"
    :errand(index) => neighbor.errands[index].what
    :turning => "turn"
    :tying_shoelace => "tie a shoelace"
    :finished => "all done"
    :meeting => "meet at last"
  }
}

// A table of where each neighbor is, where they look and what they do, with a row for each tick.
pub fn script(show: Show) -> Text {
  var rows: List<List<Text>> = [["tick"]]
  for tick in 0..show.ticks() { rows.push(["{tick}"]) }
  for role in Role.all {
    neighbor = show.scene.neighbor(role)
    rows[0].append([neighbor.name, "facing", "doing"])
    for tick, doing in activity.activities(show, role) {
      pose = show.pose(role, tick)
      rows[tick + 1].append([pose.square.label(), pose.facing.name, describe(doing, neighbor)])
    }
  }

  unicode.format_table(rows, [])
}
