import ./stage { part_of, scene_of }

test "lists a close call with its tick and its delay" {
  ada = part_of("2,0,west 1,0,west 0,0,west")
  show = Show.new(scene_of([".+A..+B"]), ada, part_of("6,0,west 6,0,west 5,0,west"))
  expect closest_calls(show, near_miss.find_all(show)) == """
    Forever Just Missing Each Other
    3 ticks unseen, with 1 close call. They never meet.

     1. Tick 2: One door closes just as another opens.
        Had Ada been 1 tick late, Bert would have seen Ada, 4 steps away.

    """
}

test "being late for a square that the other steps onto is a bump" {
  ada = part_of("1,0,north 0,0,north")
  show = Show.new(scene_of([".AB"]), ada, part_of("2,0,north 1,0,north"))
  expect near_miss.find_all(show).map(miss => what_if(show, miss))
    == ["Had Ada been 1 tick late, they would have bumped into each other."]
}
