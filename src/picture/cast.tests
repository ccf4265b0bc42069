import /src/stage { part_of, scene_of }

expect angles_of([:north, :west, :south, :southeast, :south]) == [-90, -180, -270, -315, -270]

fn two_doors() -> Show {
  ada = part_of("2,0,west 1,0,west 1,0,west 0,0,west 0,0,west")
  bert = part_of("6,0,east 6,0,east 6,0,north 5,0,northwest 6,0,north")
  Show.new(scene_of([".+A..+B"]), ada, bert)
}

test "a door is open on exactly the ticks when someone is in it" {
  expect swings(two_doors(), Square { x: 1, y: 0 }) == [0, 88, 88, 0, 0]
  expect swings(two_doors(), Square { x: 5, y: 0 }) == [0, 0, 0, 88, 0]
}

test "a door lies along its wall" {
  expect is_in_row(Plan.parse(["....", "#++#", "...."]), Square { x: 1, y: 1 })
  expect not is_in_row(Plan.parse([".#.", ".+.", ".#."]), Square { x: 1, y: 1 })
}

test "a figure follows its part's squares and facings" {
  drawing = figure(two_doors(), Reel.new(5), :second).text()
  expect drawing.contains("values='260 20;260 20;220 20;260 20;260 20'")
  expect drawing.contains("values='0;0;-90;-135;-90;-90'")
}
