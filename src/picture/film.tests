import random
import /src/rehearsal { Rehearsal }
import /src/scene_file
import /src/stage { part_of, scene_of }
import ./continuity
import ./continuity/screen { Screen }
import ./viewer { Film }

test "the cartoonist's words can't become markup" {
  scene = scene_of(["A#B"], ending: "title <script>Tom & Jerry</script>")
  picture = svg(Show.new(scene, part_of("0,0,east"), part_of("2,0,west")), [], has_cones: true)
  expect picture.contains("&lt;script&gt;Tom &amp; Jerry") and not picture.contains("<script")
}

fn expect_true_picture(played: Rehearsal, has_cones: Bool) {
  picture = svg(played.show, near_miss.find_all(played.show), has_cones)
  continuity.expect_same_show(played.scene_text, played.words, picture, has_cones)
}

test "an example's picture shows what its script says" {
  set_time_limit(120s)
  wash_day = rehearsal.of_example(rehearsal.wash_day)
  expect wash_day.words.calls.size > 6  // That's more than the picture lists.
  expect_true_picture(wash_day, has_cones: true)
  expect_true_picture(rehearsal.of_example(rehearsal.corridor), has_cones: true)
  expect_true_picture(rehearsal.of_example(rehearsal.the_note), has_cones: true)
}

test "a random scene's picture shows what its script says" (seed: Int, has_cones: Bool) {
  set_time_limit(120s)
  expect_true_picture(rehearsal.of_sketch(seed), has_cones)
}

test "the picture of a random scene with cues shows what its script says" (seed: Int) {
  set_time_limit(120s)
  expect_true_picture(rehearsal.of_sketch(seed, cue_chance: 0.6), has_cones: false)
}

// What the card says as the film goes by, leaving out repeats.
fn cards_in(picture: Str) -> List<Text> {
  film = Film.parse(picture)
  var cards = List.filled_by(200, step => {
    Screen(film, F64(step) / 200.0).top_card().lines.map(line => line.text).join(" ")
  })

  cards.dedup()
  cards
}

test "on a shared tick the close call comes first, then each cue, and then the cards go on" {
  scene_text = """
    plan
      MA#
      #.#
      #.#
      #B#
    neighbor Ada at A
      hum at M for 1 during "whistle"
    neighbor Bert at B
      whistle at B for 1 during "hum"
    """

  // Bert looks up the passage just as they both begin, which is two ticks after Ada was in it.
  ticks_after = each(0, 2)
  ada = part_of("1,0,north 0,0,west " + "0,0,west ".repeat(1 + ticks_after), [2])
  bert = part_of("1,3,east 1,3,east " + "1,3,north ".repeat(1 + ticks_after), [2])
  show = Show.new(scene_file.parse(scene_text), ada, bert)
  expect_true_picture(rehearsal.of_show(scene_text, show), has_cones: false)

  call =
    "Only a corner hides Ada. Had Ada been 2 ticks late, Bert would have seen Ada, 3 steps away."
  var expected: List<Text> = [
    "Ada and Bert have errands to run. Neither has any idea that the other is about.",
    call,
    "Right on cue. Ada begins \"hum\", during Bert's \"whistle\".",
    "Right on cue. Bert begins \"whistle\", during Ada's \"hum\".",
  ]

  if ticks_after > 0 { expected.push(call) }
  expected.push("The End And they never knew.")
  expect cards_in(svg(show, near_miss.find_all(show), false)) == expected
}

// A show with a close call and a cue, in which the title, the names and the errands have these
// words.
fn expect_words_keep_their_places(words: Str) {
  // A cue can't name an errand that has a double quote.
  quotable = words.replace("\"", "'")
  scene_text = """
    title {words}
    plan
      MA#
      #.#
      #.#
      #B#
    neighbor A{words} at A
      I{words} at M for 1 during "W{quotable}"
    neighbor B{words} at B
      W{quotable} at B for 1
    """

  ada = part_of("1,0,north 0,0,west 0,0,west", [2])
  show = Show.new(scene_file.parse(scene_text), ada, part_of("1,3,east 1,3,east 1,3,north", [2]))
  expect_true_picture(rehearsal.of_show(scene_text, show), has_cones: false)
}

test "any run of one character stays in its own space, wherever it's written" {
  set_time_limit(120s)
  letter = if each(true, false) { each(33..127) } else { each(0x410..0x430) }
  expect_words_keep_their_places(
    "{Char.of(u32(letter)) else panic("it's a letter")}".repeat(each(3, 14, 50, 400))
  )
}

test "any words in ASCII stay in their own space, wherever they're written" (seed: Int) {
  set_time_limit(120s)
  var rng = random.new(seed)
  (lowest, highest) = [('!', '~'), ('A', 'Z'), ('a', 'z')][rng.below(3)]
  words = List.filled_by(1 + rng.below(20), _ => {
    List
      .filled_by(1 + rng.below(8), _ => "{Char(u8(rng.between(Int(lowest), Int(highest))))}")
      .join("")
  })

  expect_words_keep_their_places(words.join(" "))
}

test "a stroll among obstacles is drawn as its script says" {
  set_time_limit(120s)
  expect_true_picture(rehearsal.of_stroll(each(0..60)), has_cones: false)
}

test "dawdlers who look about are drawn as their script says" {
  set_time_limit(120s)
  var looks = 0
  for seed in 0..20 {
    played = rehearsal.of_stroll(seed, are_dawdling: true).with_looks()
    expect_true_picture(played, has_cones: seed % 4 == 0)
    looks += played.show.first.looks.size + played.show.second.looks.size
  }

  expect looks >= 100
}

// Ada is busy in the middle of a hall. Bert comes to this square, and begins there on his cue.
fn passing_by(words: Str, column: Int, row: Int) -> Rehearsal {
  var rows = List.filled(7, ".".repeat(13))
  (rows[0], rows[3]) = ("B............", "......A......")
  rows[row] = "{rows[row][..column]}M{rows[row][column + 1..]}"
  scene_text = """
    plan
      {rows.join("\n  ")}
    neighbor Ada at A
      {words} at A for 30
    neighbor Bert at B
      wave at M for 1 during "{words}"
    """

  rehearsal.of_example(scene_text)
}

test "no label covers someone who stops for a cue on any square near its owner" {
  set_time_limit(120s)
  (column, row) = (each(2, 5, 6, 7, 10), each(1, 2, 3, 4, 5))
  if (column, row) == (6, 3) { return }
  words = each("hum", "look high and low for the key to the coal cellar")
  expect_true_picture(passing_by(words, column, row), has_cones: false)
}

test "a name on the bottom row of a plan with no outer wall doesn't cover the opening card" {
  scene = scene_of(["A...o....."] + List.filled(8, "..........") + ["....o....B"])
  film = Film.parse(svg(Show.new(scene, part_of("0,0,north"), part_of("9,9,south")), [], false))
  shapes = film.shapes_at(0.0)
  name = shapes.last_where(shape => shape.name == "rect") else panic("Bert has a label")
  card = Screen(film, 0.0).card_frame()
  expect name.placement.moved(0.0, film.number(name, "y") + film.number(name, "height")).y
    < card.placement.y
}

test "labels in the corners keep clear of the lettering, whatever the size of the plan" {
  set_time_limit(120s)
  (columns, rows) = (each(1, 2, 5, 7, 8, 13, 14, 21, 60), each(1, 2, 3, 4, 5, 9, 10, 16, 22, 60))
  if columns * rows == 1 { return }

  (ada_x, bert_x) = each((0, columns - 1), (columns - 1, 0))
  lines = List.filled_by(rows, y => {
    List
      .filled_by(columns, x => {
        if (x, y) == (ada_x, 0) { "A" } else if (x, y) == (bert_x, rows - 1) { "B" } else { "." }
      })
      .join("")
  })

  errand = "look high and low for the key to the coal cellar"
  scene_text = """
    plan
      {lines.join("\n  ")}
    neighbor Ada at A
      {errand} at A for 1
    neighbor Bert at B
      {errand} at B for 1
    """

  (ada, bert) = ("{ada_x},0,north ", "{bert_x},{rows - 1},south ")
  show = Show.new(
    scene_file.parse(scene_text),
    part_of(ada.repeat(3), [2]),
    part_of(bert.repeat(3), [2]),
  )
  expect_true_picture(rehearsal.of_show(scene_text, show), has_cones: false)
}

// The door is in the outer wall, but nobody has a label there.
test "a plan with an outer wall fills the stage, and leaves no more room for labels" {
  scene = scene_of(["##+##", "#A..#"] + List.filled(6, "#...#") + ["#..B#", "#####"])
  picture = svg(Show.new(scene, part_of("1,1,north"), part_of("3,8,south")), [], false)
  expect picture.contains("translate(340.0 100.0) scale(1.55000)")
  expect picture.contains("translate(70 744)")
}
