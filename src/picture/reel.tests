import /src/on_cue { OnCue }

fn call_on(tick: Int) -> Highlight {
  :close_call(NearMiss { tick, late: :first, delay: 1, watcher: :first, distance: 2, gag: :door })
}

fn cue_on(tick: Int) -> Highlight { :cue(OnCue { tick, role: :first, errand: 0 }) }

fn spans_in(reel: Reel) -> List<(Int, Int)> {
  reel.freezes.map(freeze => (freeze.span.start.ms(), freeze.span.end.ms()))
}

test "the film pauses at each end and on each gag" {
  reel = Reel.new(4, [call_on(2)])
  expect reel.frames.map(frame => (frame.arrival.ms(), frame.departure.ms()))
    == [(0, 1800), (2140, 2140), (2480, 4180), (4520, 8520)]
}

// What a viewer shows at a time when nothing is between two values, or none if something is.
fn value_at(keys: [Key], time: Duration) -> Text? {
  before = try keys.last_where(key => key.time <= time)
  after = try keys.first_where(key => key.time >= time)
  if before.value == after.value { before.value } else { none }
}

test "each tick's value holds for all of its frame" (
  first: Bool,
  rest: List<Bool>,
  gags: List<u8>,
) {
  values = ([first][..] + rest).map(value => "{value}")
  reel = Reel.new(values.size, gags.sorted().map(tick => call_on(Int(tick))))
  keys = reel.gliding(values)
  for tick, frame in reel.frames {
    expect value_at(keys, frame.arrival) == values[tick]
    expect value_at(keys, frame.departure) == values[tick]
  }

  // A browser ignores an animation unless its times run from 0 to 1.
  expect keys[0].time == 0s and keys[keys.size - 1].time == reel.length()
  expect keys.map(key => key.time).is_sorted()
}

test "what never changes isn't animated" {
  reel = Reel.new(2)
  expect reel.turning([90, 90], "x").text() == "<g transform='rotate(90)'>x</g>"
  expect reel.shown(0, 2, "x").text() == "<g opacity='1'>x</g>\n"
  expect reel.shown(1, 2, "x").text().contains("keyTimes='0.0000000;0.3208469' values='0;1'")
}

test "each cue has a pause of its own, after any gag's" {
  reel = Reel.new(4, [cue_on(1), call_on(2), cue_on(2), cue_on(2)])
  expect reel.frames.map(frame => (frame.arrival.ms(), frame.departure.ms()))
    == [(0, 1800), (2140, 3840), (4180, 9280), (9620, 13_620)]
  expect spans_in(reel) == [(2140, 3840), (4180, 5880), (5880, 7580), (7580, 9280)]
}

test "a close call on the last tick lasts to the film's end, unless a cue follows it" {
  expect spans_in(Reel.new(2, [call_on(1)])) == [(2140, 7840)]
  expect spans_in(Reel.new(2, [call_on(1), cue_on(1)])) == [(2140, 3840), (3840, 5540)]
}

test "what takes breaks is away for them, even if they touch or end the film" {
  reel = Reel.new(3, [call_on(1), cue_on(1), call_on(2)])
  drawing = reel.shown(0, 3, "x", reel.freezes.map(freeze => freeze.span))
  expect drawing.text()
    .contains("keyTimes='0.0000000;0.1848014;0.4784111;0.5077720' values='1;0;1;0'")
}
