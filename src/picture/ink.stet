// The colors, sizes and lettering that the parts of the picture share.
import markup
import unicode
import /src/plan { Square }
import /src/scene { Role }

// The side of a square, in the stage's own units.
pub const side = 40

pub const black = "#231b16"
pub const cream = "#f6ecd4"
pub const gold = "#e0b04f"
pub const faded = "#b3a488"

// It's kept for cues.
pub const green = "#9fd69a"

// Each neighbor has a deep color for the pale stage, and a light one for the dark border.
pub fn coat(role: Role) -> Str {
  if role == :first { "#c2412d" } else { "#23688f" }
}

pub fn tint(role: Role) -> Str {
  if role == :first { "#f2937f" } else { "#86c1e2" }
}

pub fn middle_of(square: Square) -> (Int, Int) {
  (square.x * side + side / 2, square.y * side + side / 2)
}

// The most that a character takes in Liberation Serif, upright or italic, as a percentage of the
// size. Beyond ASCII it's a guess, which is enough for the widest Russian capital.
table widest(letter: Char) -> Int {
  ' ' or '\'' or ',' or '.' or '/' or '\\' or '|' or 'i' or 'j' or 'l' or 't' => 28
  '!' or '"' or '(' or ')' or '-' or ':' or ';' or 'I' or 'J' or 'c' or 'e' or 'f' or 'r' or 's' => 45
  '%' or '&' or '@' or 'M' or 'W' or 'm'      => 95
  'A'..='Z' or '+' or '<'..='>' or 'w' or '~' => 73
  ' '..='~'                                   => 50
  else                                        => 110
}

// An SVG can't measure its text, so this is a width that's sure to be enough in Liberation Serif.
// It's never less than a generous guess for lower case, since the viewer may have a wider font.
pub fn text_width(text: Str, size: Int) -> Int {
  enough = (text.char_list().sum(letter => widest(letter)) * size).ceil_div(100)
  max(enough, unicode.display_width(text) * size * 54 / 100)
}

pub type Anchor = start | middle | end

pub data Lettering { size: Int, max_width: Int, color: Str = cream, anchor: Anchor = :start }

// A line of text, which shrinks if it's too long for its place.
pub fn write(text: Str, x: Int, y: Int, style: Lettering) -> Html {
  width = text_width(text, style.size)
  tenths = if width > style.max_width {
    10 * style.size * style.max_width / width
  } else {
    10 * style.size
  }

  size = (F64(tenths) / 10.0).to_fixed(1)
  "<text x='{x}' y='{y}' font-size='{size}' fill='{style.color}' text-anchor='{style.anchor.name}'>{text}</text>\n"
}
