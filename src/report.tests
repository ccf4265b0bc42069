import ./proofreader
import ./rehearsal
import ./stage { part_of, scene_of }

test "lists a close call with its tick and its delay" {
  ada = part_of("2,0,west 1,0,west 0,0,west")
  show = Show.new(scene_of([".+A..+B"]), ada, part_of("6,0,west 6,0,west 5,0,west"))
  expect closest_calls(show, near_miss.find_all(show)) == """
    Forever Just Missing Each Other
    3 ticks unseen, with 1 close call. They never meet.

     1. Tick 2: One door closes just as another opens.
        Had Ada been 1 tick late, Bert would have seen Ada, 4 steps away.

    """
}

test "being late for a square that the other steps onto is a bump" {
  ada = part_of("1,0,north 0,0,north")
  show = Show.new(scene_of([".AB"]), ada, part_of("2,0,north 1,0,north"))
  expect near_miss.find_all(show).map(miss => what_if(show, miss))
    == ["Had Ada been 1 tick late, they would have bumped into each other."]
}

test "a door that nobody has opened isn't said to be shut just in time" {
  ada = part_of("0,1,north 0,0,north")
  show = Show.new(scene_of([".++.", "A..B"]), ada, part_of("3,1,south 3,1,west"))
  expect near_miss.find_all(show).map(miss => headline(show, miss))
    == ["A shut door stands between them."]
}

test "a door that the other neighbor is holding open isn't said to be shut just in time" {
  ada = part_of("2,2,north 1,2,north 2,2,north 2,1,north 2,0,north")
  bert = part_of("0,2,south ".repeat(4) + "1,2,south")
  show = Show.new(scene_of(["##.", "##.", "B+A"]), ada, bert)
  expect near_miss.find_all(show).map(miss => headline(show, miss)) == ["A corner hides Ada."]
}

// `late` has the last of the `opening` poses on tick 1, and is safe from then on. The other comes
// through a door `delay` ticks later, facing `way`.
fn call_for(late: Role, delay: Int, opening: Str, safe: Str, way: Str) -> List<Text> {
  own = part_of(opening + " {safe}".repeat(delay))
  other = part_of("6,0,{way} ".repeat(delay + 1) + "5,0,{way}")
  show = if late == :first {
    Show.new(scene_of([".+A..+B"]), own, other)
  } else {
    Show.new(scene_of([".+B..+A"]), other, own)
  }

  near_miss.find_all(show).map(miss => "{headline(show, miss)} {what_if(show, miss)}")
}

test "says who's late, by how much, and who would have seen whom" {
  (late, name, other) = each((Role.first, "Ada", "Bert"), (Role.second, "Bert", "Ada"))
  (delay, stated) = each((1, "1 tick"), (2, "2 ticks"), (3, "3 ticks"))
  had = "Had {name} been {stated} late"
  expect call_for(late, delay, "2,0,west 1,0,west", "0,0,west", "west") == [
    "One door closes just as another opens. {had}, {other} would have seen {name}, 4 steps away.",
  ]
  expect call_for(late, delay, "2,0,east 2,0,east", "2,0,north", "north")
    == ["{name} is looking the other way. {had}, {name} would have seen {other}, 3 steps away."]
}

test "every word about the examples is true" {
  played = rehearsal.of_example(each(rehearsal.wash_day, rehearsal.corridor, rehearsal.the_note))
  proofreader.expect_true_words(played.scene_text, played.words)
}

test "every word about a random scene is true" (seed: Int) {
  set_time_limit(120s)
  played = rehearsal.of_sketch(seed)
  proofreader.expect_true_words(played.scene_text, played.words)
}

test "random scenes reach every headline, and every delay of each neighbor" {
  set_time_limit(120s)
  var headlines = Set<Text>(), delays = Set<(Role, Int)>()
  for number in 0..300 {
    played = rehearsal.of_sketch(101 * number)
    proofreader.expect_true_words(played.scene_text, played.words)
    for call in played.words.calls {
      headlines.add(call.headline)
      delays.add((call.late, call.delay))
    }
  }

  expect (headlines.size, delays.size) == (12, 6)
}

test "every word about a stroll among obstacles is true" {
  set_time_limit(120s)
  played = rehearsal.of_stroll(each(0..200))
  proofreader.expect_true_words(played.scene_text, played.words)
}

test "every word about a random scene with cues is true" {
  set_time_limit(120s)
  var sentences = List<Text>(), ties = 0
  for number in 0..400 {
    played = rehearsal.of_sketch(101 * number, cue_chance: 0.6)
    proofreader.expect_true_words(played.scene_text, played.words)
    sentences.append(played.words.cues.map(line => line.sentence))
    ties += played.words.cues.size - Set.of(played.words.cues.map(line => line.tick)).size
  }

  expect ties > 0
  for words in [
    "during Ada's",
    "during Mr. Quill's",
    "1 tick after Ada",
    "4 ticks after Mr. Quill",
  ] {
    expect sentences.any(sentence => sentence.contains(words))
  }
}
