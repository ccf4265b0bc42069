// Helpers for writing scenes and parts by hand.
import ./plan { Square }
import ./pose { Facing, Pose }
import ./scene { Scene }
import ./scene_file
import ./show { Part }

// A scene in which Ada starts on A and Bert on B. Each errand is a line, without its indent.
pub fn scene_of(rows: [Str], ada: [Str] = [], bert: [Str] = [], ending: Str = "") -> Scene {
  scene_file.parse("""
    plan
      {rows.join("\n  ")}
    neighbor Ada at A
      {ada.join("\n  ")}
    neighbor Bert at B
      {bert.join("\n  ")}
    {ending}
    """)
}

// Reads poses such as "0,2,east 1,2,north", whose squares count from 0.
pub fn part_of(poses: Str, errand_starts: [Int] = []) -> Part {
  Part { poses: poses.words().map(word => pose_of(word)), errand_starts: copy errand_starts }
}

fn pose_of(word: Str) -> Pose {
  if word.split(',').list() is [column, row, direction]
      and column.to_int() is some(x)
      and row.to_int() is some(y)
      and Facing.from_name(direction) is some(facing) {
    return Pose { square: Square { x, y }, facing }
  }

  panic("a pose is x,y,direction")
}

pub type Cell = floor | more_floor | door | wall | pillar

// A generated scene on a plan of 4 by 2 squares. A mark that falls on another is moved along.
pub data TinyScene {
  cells: [Cell; 8],
  marks: [u8; 4],
  ada_facing: Facing?,
  errand_facing: Facing?,
  is_long_errand: Bool,
  has_meeting: Bool,
}

pub fn TinyScene.scene(self) -> Scene {
  var symbols = @cells.map(cell => match cell {
    :floor | :more_floor => '.'
    :door => '+'
    :wall => '#'
    :pillar => 'o'
  })

  for i, mark in ['A', 'B', 'M', 'N'] {
    var at = Int(@marks[i]) % 8
    while symbols[at] is 'A'..='Z' { at = (at + 1) % 8 }
    symbols[at] = mark
  }

  rows = symbols.chunks(4).map(row => row.map(symbol => "{symbol}").join(""))
  var scene = scene_of(
    [rows[0][..], rows[1][..]],
    ada: ["post at M for {if @is_long_errand { 2 } else { 1 }}"],
    bert: ["knock at N for 1", "rest at B for 1"],
    ending: if @has_meeting { "meet at M" } else { "" },
  )

  scene.first.facing = @ada_facing
  scene.second.errands[0].facing = @errand_facing
  scene
}
