// Turns ticks into the film's time, and a value for each tick into an SVG animation. Each animation
// spans the whole film and loops, so they all stay in step. A viewer that can't animate shows
// tick 0.
import markup
import /src/near_miss { NearMiss }
import ./highlight { Highlight }

const step_time = 340ms
const opening_pause = 1.8s
const freeze_time = 1.7s
const closing_pause = 4s

// When a tick's poses are reached, and when they're left.
data Frame { arrival: Duration, departure: Duration }

// A stretch of the film's time.
pub data Span { start: Duration, end: Duration }

// The film stands still during `span`, so that the audience can take in the highlight.
pub data Freeze { highlight: Highlight, span: Span }

// There's a frame for each tick. The freezes are in order, and don't overlap.
pub type Reel { frames: List<Frame>, pub readonly freezes: List<Freeze> }

pub fn Reel.new(ticks: Size, highlights: [Highlight] = []) -> Reel {
  require ticks >= 1 and highlights.map(highlight => highlight.tick()).is_sorted()

  var frames = List<Frame>(), freezes = List<Freeze>(), arrival = 0s
  for tick in 0..ticks {
    var departure = arrival
    if tick == 0 { departure += opening_pause }
    while highlights.get(freezes.size) is some(highlight) and highlight.tick() == tick {
      span = Span { start: departure, end: departure + freeze_time }
      freezes.push(Freeze { highlight, span })
      departure = span.end
    }

    if tick == ticks - 1 { departure += closing_pause }
    frames.push(Frame { arrival, departure })
    arrival = departure + step_time
  }

  // If the film ends on a close call, its ghost stays through the closing card.
  if edit freezes.last() is some(last)
      and last.highlight is :close_call(miss)
      and miss.tick == ticks - 1 {
    last.span.end += closing_pause
  }

  Reel { frames, freezes }
}

// The near misses that it freezes on, in order.
pub fn Reel.close_calls(self) -> List<NearMiss> {
  @freezes.filter_map(freeze => if freeze.highlight is :close_call(miss) { miss } else { none })
}

fn Reel.length(self) -> Duration { @frames[@frames.size - 1].departure }

// Halfway through the step that leads to `tick`, or the film's start or end if there's no such
// step.
fn Reel.approach(self, tick: Int) -> Duration {
  if tick == 0 { return 0s }
  if tick == @frames.size { @length() } else { @frames[tick].arrival - step_time / 2 }
}

data Key { time: Duration, value: Text }

// Html refuses any data in an animation's values. This is the only code that goes around that, and
// it escapes them itself.
fn Reel.animation(self, opening: Literal, keys: [Key]) -> Html {
  if keys.all(key => key.value == keys[0].value) { return "" }

  times = keys.map(key => (key.time.float_seconds() / @length().float_seconds()).to_fixed(7))
  var element = "<{opening} dur='{@length().ms()}ms' repeatCount='indefinite' keyTimes='{times.join(";")}' values='"
  element.add_html_escaped(keys.map(key => key.value).join(";"))
  markup.any_html("{element}'/>\n")
}

// Keys that glide from each tick's value to the next, without those that change nothing.
fn Reel.gliding(self, values: [Text]) -> List<Key> {
  require values.size == @frames.size

  var keys = List<Key>()
  for tick, frame in @frames {
    value = values[tick]
    has_changed = tick == 0 or values[tick - 1] != value
    will_change = tick == values.size - 1 or values[tick + 1] != value
    if has_changed { keys.push(Key { time: frame.arrival, value }) }
    if will_change and not (has_changed and frame.arrival == frame.departure) {
      keys.push(Key { time: frame.departure, value })
    }
  }

  keys
}

// Moves `content` to a point for each tick.
pub fn Reel.moving(self, points: [(Int, Int)], content: Html) -> Html {
  values = points.map(((x, y)) => "{x} {y}")
  motion =
    @animation("animateTransform attributeName='transform' type='translate'", @gliding(values))
  "<g transform='translate({values[0]})'>{motion}{content}</g>"
}

// Turns `content` to an angle for each tick, in degrees clockwise.
pub fn Reel.turning(self, angles: [Int], content: Html) -> Html {
  values = angles.map(angle => "{angle}")
  motion = @animation("animateTransform attributeName='transform' type='rotate'", @gliding(values))
  "<g transform='rotate({values[0]})'>{motion}{content}</g>"
}

// Shows `content` during some spans, which are in order and don't touch.
pub fn Reel.shown_during(self, spans: [Span], content: Html) -> Html {
  var keys = List<Key>()
  if spans.first()?.start != 0s { keys.push(Key { time: 0s, value: "0" }) }
  for span in spans {
    keys.push(Key { time: span.start, value: "1" })
    if span.end < @length() { keys.push(Key { time: span.end, value: "0" }) }
  }

  switch = @animation("animate attributeName='opacity' calcMode='discrete'", keys)
  "<g opacity='{keys[0].value}'>{switch}{content}</g>\n"
}

// Shows `content` from tick `start` up to tick `end`, which may be the number of ticks. It's away
// for any `breaks`, which are in order and within that time.
pub fn Reel.shown(self, start: Int, end: Int, content: Html, breaks: [Span] = []) -> Html {
  var spans = List<Span>(), from = @approach(start)
  for away in breaks {
    spans.push(Span { start: from, end: away.start })
    from = away.end
  }

  spans.push(Span { start: from, end: @approach(end) })
  @shown_during(spans.filter(span => span.start < span.end), content)
}

// Shows `content` for the last moments of the film, after any freeze on its last tick.
pub fn Reel.shown_at_close(self, content: Html) -> Html {
  @shown_during([Span { start: @length() - closing_pause, end: @length() }], content)
}

// A path that cuts to each outline as its tick approaches. The first has to be for tick 0.
pub fn Reel.changing_path(self, outlines: [(Int, Text)]) -> Html {
  keys = outlines.map(((tick, outline)) => Key { time: @approach(tick), value: outline })
  "<path d='{keys[0].value}'>{@animation("animate attributeName='d' calcMode='discrete'", keys)}</path>"
}
