// The colors, sizes and lettering that the parts of the picture share.
import markup
import unicode
import /src/plan { Square }
import /src/scene { Role }

// The side of a square, in the stage's own units.
pub const side = 40

pub const black = "#231b16"
pub const cream = "#f6ecd4"
pub const gold = "#e0b04f"
pub const faded = "#b3a488"

// It's kept for cues.
pub const green = "#9fd69a"

// Each neighbor has a deep color for the pale stage, and a light one for the dark border.
pub fn coat(role: Role) -> Str {
  if role == :first { "#c2412d" } else { "#23688f" }
}

pub fn tint(role: Role) -> Str {
  if role == :first { "#f2937f" } else { "#86c1e2" }
}

pub fn middle_of(square: Square) -> (Int, Int) {
  (square.x * side + side / 2, square.y * side + side / 2)
}

// An SVG can't measure its text, so this is a guess, which is generous for words in lower case.
pub fn text_width(text: Str, size: Int) -> Int { unicode.display_width(text) * size * 54 / 100 }

// A closer guess, which allows for capitals and other letters that are wide or narrow.
pub fn close_text_width(text: Str, size: Int) -> Int {
  text_width(text, size) + text.bytes.sum(letter => extra_width(letter)) * size / 100
}

// What to add to the guess for a letter, as a percentage of the size.
table extra_width(letter: u8) -> Int {
  'M' or 'W' or 'm' or 'w' or '%' or '&' or '@' => 44
  'A'..='Z' => 22
  ' ' or '.' or 'f' or 'i' or 'j' or 'l' or 'r' or 't' => -14
  else      => 0
}

pub type Anchor = start | middle | end

pub data Lettering { size: Int, max_width: Int, color: Str = cream, anchor: Anchor = :start }

// A line of text, which shrinks if it's too long for its place.
pub fn write(text: Str, x: Int, y: Int, style: Lettering) -> Html {
  width = text_width(text, style.size)
  scale = if width > style.max_width { F64(style.max_width) / F64(width) } else { 1.0 }
  size = (F64(style.size) * scale).to_fixed(1)
  "<text x='{x}' y='{y}' font-size='{size}' fill='{style.color}' text-anchor='{style.anchor.name}'>{text}</text>\n"
}
