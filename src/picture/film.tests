import /src/rehearsal { Rehearsal }
import /src/stage { part_of, scene_of }
import ./continuity
import ./viewer { Film }

test "the cartoonist's words can't become markup" {
  scene = scene_of(["A#B"], ending: "title <script>Tom & Jerry</script>")
  picture = svg(Show.new(scene, part_of("0,0,east"), part_of("2,0,west")), [], has_cones: true)
  expect picture.contains("&lt;script&gt;Tom &amp; Jerry") and not picture.contains("<script")
}

fn expect_true_picture(played: Rehearsal, has_cones: Bool) {
  picture = svg(played.show, near_miss.find_all(played.show), has_cones)
  continuity.expect_same_show(played.scene_text, played.words, picture, has_cones)
}

test "an example's picture shows what its script says" {
  set_time_limit(120s)
  wash_day = rehearsal.of_example(rehearsal.wash_day)
  expect wash_day.words.calls.size > 6  // That's more than the picture lists.
  expect_true_picture(wash_day, has_cones: true)
  expect_true_picture(rehearsal.of_example(rehearsal.corridor), has_cones: true)
}

test "a random scene's picture shows what its script says" (seed: Int, has_cones: Bool) {
  set_time_limit(120s)
  expect_true_picture(rehearsal.of_sketch(seed), has_cones)
}

test "a stroll among obstacles is drawn as its script says" {
  set_time_limit(120s)
  expect_true_picture(rehearsal.of_stroll(each(0..60)), has_cones: false)
}

test "a name on the bottom row of a plan with no outer wall doesn't cover the opening card" {
  scene = scene_of(["A...o....."] + List.filled(8, "..........") + ["....o....B"])
  film = Film.parse(svg(Show.new(scene, part_of("0,0,north"), part_of("9,9,south")), [], false))
  shapes = film.shapes_at(0.0)
  name = shapes.last_where(shape => shape.name == "rect") else panic("Bert has a label")
  card = shapes.first_where(shape => shape.fill == "#15100c") else panic("there's a card")
  expect name.placement.moved(0.0, film.number(name, "y") + film.number(name, "height")).y
    < card.placement.y
}
