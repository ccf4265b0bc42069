// How wide words really are in Liberation Serif. The widths are from the font's files, as
// percentages of its size, rounded up. It has no kerning that widens a pair of these.

// From ' ' to '~'.
const upright_widths = [
  25, 34, 41, 50, 50, 84, 78, 19, 34, 34, 50, 57, 25, 34, 25, 28, 50, 50, 50, 50, 50, 50, 50, 50,
  50, 50, 28, 28, 57, 57, 57, 45, 93, 73, 67, 67, 73, 62, 56, 73, 73, 34, 39, 73, 62, 89, 73, 73,
  56, 73, 67, 56, 62, 73, 73, 95, 73, 73, 62, 34, 28, 34, 47, 50, 34, 45, 50, 45, 50, 45, 34, 50,
  50, 28, 28, 50, 28, 78, 50, 50, 50, 50, 34, 39, 28, 50, 50, 73, 50, 50, 45, 48, 21, 48, 55,
]

const italic_widths = [
  25, 34, 42, 50, 50, 84, 78, 22, 34, 34, 50, 68, 25, 34, 25, 28, 50, 50, 50, 50, 50, 50, 50, 50,
  50, 50, 34, 34, 68, 68, 68, 50, 92, 62, 62, 67, 73, 62, 62, 73, 73, 34, 45, 67, 56, 84, 67, 73,
  62, 73, 62, 50, 56, 73, 62, 84, 62, 56, 56, 39, 28, 39, 43, 50, 34, 50, 50, 45, 50, 45, 28, 50,
  50, 28, 28, 45, 28, 73, 50, 50, 50, 50, 39, 39, 28, 50, 45, 67, 45, 45, 39, 40, 28, 40, 55,
]

// From 'А' to 'Я', in whichever style is wider.
const russian_widths = [
  73, 59, 67, 58, 69, 62, 92, 51, 73, 73, 67, 68, 89, 73, 73, 73, 62, 67, 62, 71, 81, 73, 73, 69,
  105, 105, 71, 88, 59, 67, 104, 67,
]

pub fn width_of(words: Str, size: F64, is_italic: Bool) -> F64 {
  percent = words.char_list().sum(letter => match letter {
    ' '..='~' if is_italic => italic_widths[Int(letter) - 32]
    ' '..='~' => upright_widths[Int(letter) - 32]
    'А'..='Я' => russian_widths[Int(letter) - 0x410]
    '…' => 100
    else => panic("the width of {letter} isn't known")
  })

  size * F64(percent) / 100.0
}
