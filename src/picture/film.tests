import /src/stage { part_of, scene_of }

test "the cartoonist's words can't become markup" {
  scene = scene_of(["A#B"], ending: "title <script>Tom & Jerry</script>")
  picture = svg(Show.new(scene, part_of("0,0,east"), part_of("2,0,west")), [], has_cones: true)
  expect picture.contains("&lt;script&gt;Tom &amp; Jerry") and not picture.contains("<script")
}
