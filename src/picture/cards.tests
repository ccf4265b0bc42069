import /src/stage { part_of, scene_of }

fn two_doors() -> Show {
  scene = scene_of(["M+A..+B"], ada: ["feed the cat at M for 1"])
  ada = part_of("2,0,west 1,0,west 0,0,west 0,0,west", [3])
  Show.new(scene, ada, part_of("6,0,west 6,0,west 5,0,west 5,0,west"))
}

test "a near miss has a title card from its own tick, and a place on the list" {
  show = two_doors()
  misses = near_miss.find_all(show)
  expect cards_for(show, misses).map(card => (card.tick, card.headline[..]))
    == [(0, "Ada and Bert have errands to run."), (2, "One door closes just as another opens.")]

  list = call_list(show, misses, 1000).text()
  expect list.contains("Tick 2. One door closes") and list.contains("Had Ada been 1 tick late")
  expect call_list(show, [], 1000).text().contains("They never came close")
}

test "a near miss's card doesn't stay up through a long lull" {
  ada = part_of("2,0,west 1,0,west " + "0,0,west ".repeat(20))
  bert = part_of("6,0,west 6,0,west " + "5,0,west ".repeat(20))
  show = Show.new(scene_of([".+A..+B"]), ada, bert)
  expect cards_for(show, near_miss.find_all(show)).map(card => card.tick) == [0, 2, 8]
}

test "an errand is listed with its place" {
  list = errand_list(two_doors(), Reel.new(4), :first, 300).text()
  expect list.contains(">feed the cat<") and list.contains(">M<")
}
