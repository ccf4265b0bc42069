import /src/stage { part_of, scene_of }

test "the ghost stands where the late neighbor would have been seen" {
  ada = part_of("2,0,west 1,0,west 0,0,west")
  show = Show.new(scene_of([".+A..+B"]), ada, part_of("6,0,west 6,0,west 5,0,west"))
  drawing = ghost(show, near_miss.find_all(show)[0]).text()
  expect drawing.contains("translate(60 20) rotate(180)") and drawing.contains("M220 20L60 20")
}

test "the glance goes past a pillar, to the shoulder that would have shown" {
  scene = scene_of(["#######", "#A....#", "#..o..#", "#....B#", "#######"])
  ada = part_of("1,1,east 2,1,east 3,1,east")
  show = Show.new(scene, ada, part_of("5,3,northwest 4,3,northwest 3,3,west"))
  expect ghost(show, near_miss.find_all(show)[0]).text().contains("M180 140L150 50")
}
