test "the film pauses at each end and on each gag" {
  reel = Reel.new(4, [2])
  expect reel.frames.map(frame => (frame.arrival.ms(), frame.departure.ms()))
    == [(0, 1800), (2140, 2140), (2480, 4180), (4520, 8520)]
}

// What a viewer shows at a time when nothing is between two values, or none if something is.
fn value_at(keys: [Key], time: Duration) -> Text? {
  before = try keys.last_where(key => key.time <= time)
  after = try keys.first_where(key => key.time >= time)
  if before.value == after.value { before.value } else { none }
}

test "each tick's value holds for all of its frame" (
  first: Bool,
  rest: List<Bool>,
  gags: List<u8>,
) {
  values = ([first][..] + rest).map(value => "{value}")
  reel = Reel.new(values.size, gags.map(tick => Int(tick)))
  keys = reel.gliding(values)
  for tick, frame in reel.frames {
    expect value_at(keys, frame.arrival) == values[tick]
    expect value_at(keys, frame.departure) == values[tick]
  }

  // A browser ignores an animation unless its times run from 0 to 1.
  expect keys[0].time == 0s and keys[keys.size - 1].time == reel.length()
  expect keys.map(key => key.time).is_sorted()
}

test "what never changes isn't animated" {
  reel = Reel.new(2, [])
  expect reel.turning([90, 90], "x").text() == "<g transform='rotate(90)'>x</g>"
  expect reel.shown(0, 2, "x").text() == "<g opacity='1'>x</g>\n"
  expect reel.shown(1, 2, "x").text().contains("keyTimes='0.0000000;0.3208469' values='0;1'")
}

test "each cue has a pause of its own, after any gag's" {
  reel = Reel.new(4, [2], [1, 2, 2])
  expect reel.frames.map(frame => (frame.arrival.ms(), frame.departure.ms()))
    == [(0, 1800), (2140, 3840), (4180, 9280), (9620, 13_620)]
  expect reel.cue_pauses.map(start => start.ms()) == [2140, 5880, 7580]
}

test "what takes breaks is away for them, even if they touch or end the film" {
  reel = Reel.new(3, [1, 2], [1])
  drawing = reel.shown(0, 3, "x", [reel.gag_freeze(1), reel.cue_freeze(0), reel.gag_freeze(2)])
  expect drawing.text()
    .contains("keyTimes='0.0000000;0.1848014;0.4784111;0.5077720' values='1;0;1;0'")
}
