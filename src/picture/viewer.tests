// A small SVG player, which says what's on the screen at any moment. It panics at XML that isn't
// well formed, and at an animation that a browser would ignore.
import ./typeface

// Where an element's own coordinates lie on the screen. `angle` is in degrees clockwise.
pub data Placement { x: F64 = 0.0, y: F64 = 0.0, angle: F64 = 0.0, scale: F64 = 1.0 }

pub fn Placement.moved(self, x: F64, y: F64) -> Placement {
  (cos, sin) = (@angle.to_radians().cos(), @angle.to_radians().sin())
  Placement { ..self, x: @x + @scale * (x * cos - y * sin), y: @y + @scale * (x * sin + y * cos) }
}

fn Placement.transformed(self, kind: Str, amounts: [F64]) -> Placement {
  match (kind, amounts) {
    ("translate", [x]) => @moved(x, 0.0)
    ("translate", [x, y]) => @moved(x, y)
    ("rotate", [angle]) => Placement { ..self, angle: @angle + angle }
    ("scale", [factor]) => Placement { ..self, scale: @scale * factor }
    else => panic("the viewer doesn't know this {kind}")
  }
}

// The numbers in an attribute, such as a path.
pub fn numbers_in(text: Str) -> List<F64> {
  text.split_in(separators).filter_map(piece => piece.to_float())
}

const separators = ascii_set_where(c => c is not '0'..='9' | '.' | '-')

fn unescaped(text: Str) -> Text {
  text
    .replace("&lt;", "<")
    .replace("&gt;", ">")
    .replace("&quot;", "\"")
    .replace("&#39;", "'")
    .replace("&amp;", "&")
}

// Its times are fractions of the film.
data Animation { attribute: Text, kind: Text, times: List<F64>, values: List<Text> }

fn Animation.key_at(self, time: F64) -> Int { @times.partition_point(key => key <= time) - 1 }

fn Animation.blend_at(self, time: F64) -> List<F64> {
  key = min(@key_at(time), @times.size - 2)
  share = (time - @times[key]) / (@times[key + 1] - @times[key])
  (from, to) = (numbers_in(@values[key]), numbers_in(@values[key + 1]))
  List.filled_by(from.size, i => from[i] + share * (to[i] - from[i]))
}

data Element {
  name: Text,
  attributes: Map<Text, Text>,
  parent: Int?,
  text: Text = "",
  animation: Animation? = none,
}

fn Element.parse(tag: Str, parent: Int?) -> Element {
  (name, rest) = tag.cut(' ')
  pieces = (rest else "").split('\'').list()
  var attributes = Map<Text, Text>()
  for i in 0..pieces.size / 2 {
    key = pieces[2 * i].trim().strip_suffix("=") else panic("<{tag}> is malformed")
    if attributes.has(key) { panic("<{name}> has {key} twice") }
    attributes[key] = unescaped(pieces[2 * i + 1])
  }

  if pieces.size % 2 == 0 or pieces.last() != "" { panic("<{tag}> is malformed") }
  Element { name, attributes, parent }
}

fn Element.to_animation(self) -> Animation {
  times = numbers_in(@attributes["keyTimes"])
  values = @attributes["values"].split(';').map(value => "{value}")
  is_smooth = @name == "animateTransform"
  is_playable = times.size == values.size
    and times[0] == 0.0
    and (every i in 1..times.size { times[i - 1] < times[i] <= 1.0 })
    and @attributes["repeatCount"] == "indefinite"
    and if is_smooth {
      times.last() == 1.0 and not @attributes.has("calcMode")
    } else {
      @attributes["calcMode"] == "discrete"
    }

  if not is_playable { panic("an animation can't be played: {@attributes}") }
  Animation {
    attribute: @attributes["attributeName"],
    kind: @attributes.get("type") else "",
    times,
    values,
  }
}

fn Element.value_at(self, attribute: Str, time: F64) -> Str? {
  if @animation is some(change) and change.attribute == attribute {
    return change.values[change.key_at(time)]
  }

  (try @attributes.get(attribute))[..]
}

fn Element.placed_at(self, outer: Placement, time: F64) -> Placement {
  if @animation is some(motion) and motion.attribute == "transform" {
    return outer.transformed(motion.kind, motion.blend_at(time))
  }

  var placement = outer
  for step in (@value_at("transform", time) else "").split(')') {
    if step.trim().cut('(') is (kind, some(amounts)) {
      placement = placement.transformed(kind, numbers_in(amounts))
    }
  }

  placement
}

// An element comes after its parent.
pub type Film { elements: List<Element> }

pub fn Film.parse(svg: Str) -> Film {
  var elements = List<Element>(), open = List<Int>(), lengths = Set<Text>()
  for piece in svg.split('<').list()[1..] {
    (tag, some(text)) = piece.cut('>') else panic("a tag isn't closed")
    if tag.strip_prefix("/") is some(name) {
      if open.pop() is some(index) and elements[index].name == name { continue }
      panic("</{name}> closes nothing")
    }

    element = Element {
      ..Element.parse(tag.trim_suffix("/"), open.last()),
      text: unescaped(text.trim()),
    }

    // The only animation with no times is a shoelace's wiggle.
    if element.attributes.has("keyTimes") and element.parent is some(parent) {
      if elements[parent].animation is not none { panic("an element has two animations") }
      elements[parent].animation = element.to_animation()
      lengths.add(element.attributes["dur"])
    }

    if not tag.ends_with("/") { open.push(elements.size) }
    elements.push(element)
  }

  if not open.is_empty() { panic("an element isn't closed") }
  if lengths.size > 1 { panic("the animations would drift apart") }
  Film { elements }
}

// What a viewer that can't animate makes of it.
pub fn Film.still(self) -> Film {
  Film { elements: @elements.map(element => Element { ..element, animation: none }) }
}

// How long one showing takes, if anything is animated.
pub fn Film.seconds(self) -> F64? {
  animation = try @elements.first_where(element => element.attributes.has("keyTimes"))
  numbers_in(animation.attributes["dur"])[0] / 1000.0
}

pub fn Film.view_box(self) -> List<F64> { numbers_in(@elements[0].attributes["viewBox"]) }

// Something that's drawn, with what it inherits. `path` and `clip` are outlines.
pub data Shape {
  name: Str = "",
  element: Int = 0,
  placement: Placement = Placement {},
  fill: Str = "",
  stroke: Str = "",
  text: Str = "",
  path: Str = "",
  clip: Str = "",
  font_style: Str = "",
}

// What's showing at `time`, from back to front.
pub fn Film.shapes_at(self, time: F64) -> List<Shape> {
  var drawn = List<Shape?>()
  for index, element in @elements {
    inherited: Shape? = if element.parent is some(parent) { drawn[parent] } else { Shape {} }
    is_hidden = element.name is "pattern" | "clipPath" or element.value_at("opacity", time) == "0"
    drawn.push(
      if inherited is some(outer) and not is_hidden {
        Shape {
          name: element.name,
          element: index,
          placement: element.placed_at(outer.placement, time),
          fill: element.value_at("fill", time) else outer.fill,
          stroke: element.value_at("stroke", time) else outer.stroke,
          font_style: element.value_at("font-style", time) else outer.font_style,
          text: element.text,
          path: element.value_at("d", time) else "",
          clip: if element.value_at("clip-path", time) is some(link) {
            @clip_at(link, time)
          } else {
            outer.clip
          },
        }
      } else {
        none
      }
    )
  }

  drawn
    .filter_map(shape => shape)
    .filter(shape => shape.name is "path" | "rect" | "circle" | "ellipse" | "text")
}

fn Film.clip_at(self, link: Str, time: F64) -> Str {
  index = @elements.find_where(
    element => element.name == "clipPath" and link == "url(#{element.attributes["id"]})"
  ) else panic("{link} leads nowhere")

  @elements[index + 1].value_at("d", time) else panic("a clip has an outline")
}

// One of the shape's own attributes, which is 0 if it's left out.
pub fn Film.number(self, shape: Shape, attribute: Str) -> F64 {
  numbers_in(@elements[shape.element].value_at(attribute, 0.0) else "0")[0]
}

// Where on the screen a text begins and ends, from left to right.
pub fn Film.ends_of(self, text: Shape) -> (F64, F64) {
  width = typeface.width_of(text.text, @number(text, "font-size"), text.font_style == "italic")
  start = @number(text, "x") - match @elements[text.element].attributes["text-anchor"] {
    "start" => 0.0
    "middle" => width / 2.0
    else => width
  }

  (text.placement.moved(start, 0.0).x, text.placement.moved(start + width, 0.0).x)
}

// When the group around a shape reaches each of its places, and when it leaves.
pub fn Film.stops_of(self, shape: Shape) -> List<(F64, F64)> {
  group = @elements[shape.element].parent else panic("a shape is inside something")
  motion = @elements[group].animation else return [(0.0, 1.0)]
  var stops = List<(F64, F64)>()
  for key, time in motion.times {
    if key > 0 and motion.values[key] == motion.values[key - 1] {
      stops[stops.size - 1].1 = time
    } else {
      stops.push((time, time))
    }
  }

  stops
}

pub fn is_inside(outline: [(Int, Int)], x: F64, y: F64) -> Bool {
  var crossings = 0
  for i, (ax, ay) in outline {
    (bx, by) = outline[(i + 1) % outline.size]
    if (F64(ay) > y) != (F64(by) > y)
        and x < F64(ax) + (y - F64(ay)) * F64(bx - ax) / F64(by - ay) {
      crossings += 1
    }
  }

  crossings % 2 == 1
}
