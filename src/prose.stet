// Helpers for any text that the game prints.
import unicode/wrapping
import ./floors { Floor }

const line_width = 78

pub fn paragraph(text: Str) -> Text {
  wrapping.at_spaces(text, F64(line_width), word => F64(word.char_count())).join("\n")
}

pub fn dashed_heading(title: Str) -> Text { "--- {title} ".pad_end(line_width, '-') }

pub fn signed(tiles: Int) -> Text {
  if tiles > 0 { "+{tiles}" } else { "{tiles}" }
}

// Names a floor in the middle of a sentence.
pub fn mention(floor: Floor) -> Text {
  if floor is :third { "you" } else { "the {floor} floor" }
}
