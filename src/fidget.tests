import ./near_miss
import ./proofreader
import ./rehearsal { Rehearsal }
import ./report
import ./stage { part_of, scene_of }

// Each look, as its tick, its side and its facing.
fn looks_in(show: Show, role: Role) -> List<Text> {
  show.part(role).looks
    .map((tick, side) => "{tick} {side.name} {show.pose(role, tick).facing.name}")
}

// Ada has these facings from tick 1 on, and bows on the tick after. Bert is behind a wall.
fn adas_looks(facings: Str) -> List<Text> {
  poses = "south {facings} {facings.words().last() else ""}".words().map(way => "0,0,{way}")
  ada = part_of(poses.join(" "), [poses.size - 1])
  bert = part_of("2,0,east ".repeat(poses.size))
  show = with_looks(Show.new(scene_of(["A#B"], ada: ["bow at A for 1"]), ada, bert))
  expect show.second == bert  // He's all done.
  looks_in(show, :first)
}

test "every fourth tick of a wait is a look, to the left and to the right in turn" {
  expect adas_looks("south ".repeat(17))
    == ["4 left east", "8 right west", "12 left east", "16 right west"]
}

test "there's no look on a wait's last tick" {
  expect adas_looks("south ".repeat(each(1..5))) == []
  expect adas_looks("south ".repeat(each(5..9))) == ["4 left east"]
}

test "a change of facing ends a wait, and the next starts afresh" {
  expect adas_looks("south ".repeat(4) + "west ".repeat(4)) == []
  expect adas_looks("south ".repeat(6) + "southwest ".repeat(5))
    == ["4 left east", "10 left southeast"]
}

test "an errand isn't a wait, whatever it's called" {
  scene = scene_of(["A#B"], ada: ["tie a shoelace at A for 9"])
  (ada, bert) = (part_of("0,0,south ".repeat(10), [1]), part_of("2,0,east ".repeat(10)))
  expect with_looks(Show.new(scene, ada, bert)).first == ada
}

test "a look that would see the other is left out, and the rest are as they would have been" {
  scene = scene_of(["A.B"], ada: ["bow at A for 1"], bert: ["bow at B for 1"])
  (ada, bert) = (part_of("0,0,south ".repeat(19), [18]), part_of("2,0,south ".repeat(19), [18]))
  show = with_looks(Show.new(scene, ada, bert))
  expect looks_in(show, :first) == ["8 right west", "16 right west"]
  expect looks_in(show, :second) == ["4 left east", "12 left east"]
  expect activity.activities(show, :first)[3..10] == [
    :tying_shoelace,
    :tying_shoelace,
    :tying_shoelace,
    :tying_shoelace,
    :tying_shoelace,
    :looking(:right),
    :tying_shoelace,
  ]
}

// Bert steps out of the line of Ada's first look on this tick.
fn bert_leaves_on(tick: Int) -> Show {
  scene = scene_of(["A..B", "###."], ada: ["bow at A for 1"])
  bert = part_of("3,0,east ".repeat(tick) + "3,1,east ".repeat(7 - tick))
  Show.new(scene, part_of("0,0,south ".repeat(7), [6]), bert)
}

test "only where the other is on the look's own tick decides whether it's made" {
  expect looks_in(with_looks(bert_leaves_on(5)), :first) == []
  expect looks_in(with_looks(bert_leaves_on(4)), :first) == ["4 left east"]
}

test "a look can make a close call" {
  expect near_miss.find_all(bert_leaves_on(4)).is_empty()
  show = with_looks(bert_leaves_on(4))
  expect near_miss.find_all(show).map(miss => (miss.tick, report.what_if(show, miss)))
    == [(4, "Had Bert been 1 tick late, Ada would have seen Bert, 3 steps away.")]
}

// What the looks came to, over several shows.
data Census { made: Int = 0, left_out: Int = 0, changed_lists: Int = 0 }

fn Census.proofread(edit self, plain: Rehearsal) {
  words = plain.with_looks().words
  proofreader.expect_true_words(plain.scene_text, words, without_looks: plain.words)
  if words.calls != plain.words.calls { @changed_lists += 1 }
  for role in Role.all {
    for (tick, _, _) in proofreader.looks_due(plain.words, role) {
      if words.is_look(role, tick) { @made += 1 } else { @left_out += 1 }
    }
  }
}

test "dawdlers look about as the rule says, and every word about them is true" {
  set_time_limit(120s)
  var census = Census {}
  for seed in 0..200 {
    census.proofread(rehearsal.of_stroll(seed, are_dawdling: true))
  }

  expect census.made >= 500 and census.left_out >= 50 and census.changed_lists >= 10
}

test "those who wait for cues and meetings in random scenes look about as the rule says" {
  set_time_limit(120s)
  var census = Census {}
  for number in 0..300 {
    census.proofread(rehearsal.of_sketch(101 * number, cue_chance: 0.6))
  }

  expect census.made >= 50 and census.left_out >= 10 and census.changed_lists >= 1
}
