import ./stage { part_of, scene_of }

fn ada_does(poses: Str, errand_start: Int) -> List<Activity> {
  ada = part_of(poses, [errand_start])
  bert = part_of("3,0,east ".repeat(ada.poses.size))
  activities(Show.new(scene_of(["AM#B"], ada: ["post at M for 2"]), ada, bert), :first)
}

test "a wait is disguised as a shoelace, unless there's nothing left to wait for" {
  expect ada_does("0,0,east 0,0,east 0,0,north 1,0,east 1,0,east 1,0,east 1,0,east", 4)
    == [:starting, :tying_shoelace, :tying_shoelace, :walking, :errand(0), :errand(0), :finished]
}

test "an about-face isn't a wait, but spinning on the spot is" {
  expect ada_does("0,0,west 0,0,north 0,0,east 1,0,east 1,0,east 1,0,east", 4)[1..3]
    == [:turning, :turning]
  expect ada_does("0,0,south 0,0,west 0,0,north 0,0,east 1,0,east 1,0,east 1,0,east", 5)[1..4]
    == [:tying_shoelace, :tying_shoelace, :tying_shoelace]
}

test "waiting for the meeting is a wait too" {
  scene = scene_of(["AB"], ending: "meet at A")
  ada = part_of("0,0,north 0,0,north 0,0,east")
  bert = part_of("1,0,east 1,0,north 1,0,west")
  show = Show.new(scene, ada, bert)
  expect activities(show, :first) == [:starting, :tying_shoelace, :meeting]
  expect activities(show, :second) == [:starting, :turning, :meeting]
}
