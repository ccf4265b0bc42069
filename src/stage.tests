// Helpers for writing scenes and parts by hand.
import ./plan { Square }
import ./pose { Facing, Pose }
import ./scene { Scene }
import ./scene_file
import ./show { Part }

// A scene in which Ada starts on A and Bert on B. Each errand is a line, without its indent.
pub fn scene_of(rows: [Str], ada: [Str] = [], bert: [Str] = [], ending: Str = "") -> Scene {
  scene_file.parse("""
    plan
      {rows.join("\n  ")}
    neighbor Ada at A
      {ada.join("\n  ")}
    neighbor Bert at B
      {bert.join("\n  ")}
    {ending}
    """)
}

// Reads poses such as "0,2,east 1,2,north", whose squares count from 0.
pub fn part_of(poses: Str, errand_starts: [Int] = []) -> Part {
  Part { poses: poses.words().map(word => pose_of(word)), errand_starts: copy errand_starts }
}

fn pose_of(word: Str) -> Pose {
  if word.split(',').list() is [column, row, direction]
      and column.to_int() is some(x)
      and row.to_int() is some(y)
      and Facing.from_name(direction) is some(facing) {
    return Pose { square: Square { x, y }, facing }
  }

  panic("a pose is x,y,direction")
}
