// Reads what the game prints. The sentences are written out here, and not taken from the game, so
// that a change to its wording fails a test.

pub const silence = "There is a long silence. The pillar writes nothing down."

pub const example_accusation =
  "Accuse the second or the fourth of a listed habit, as in \"accuse second wary\"."

pub const refusal = "You cannot spare 8 tiles for a fine, with the earthquake still to pay for."

// Takes out the padding and the line breaks.
pub fn squeezed(text: Str) -> Text { text.words().list().join(" ") }

pub fn between(text: Str, start: Str, end: Str) -> Text {
  rest = text.cut_text(start).1 else panic("no \"{start}\" in {text}")
  rest.cut_text(end).0
}

// Returns the lines that answer accusations, in order.
pub fn answers(output: Str) -> List<Text> {
  starts = [
    "Upheld.", "Dismissed.", "It is already", "You cannot", "You have ", "Accuse ",
    "There is a long",
  ]
  output.lines().filter_map(line => {
    is_answer = starts.any(start => line.starts_with(start)) or line.contains("been found out")
    if is_answer { copy line } else { none }
  })
}

// Returns the line that follows each refusal for want of tiles.
pub fn needs(output: Str) -> List<Text> {
  output.split_text("\n{refusal}\n")[1..].map(rest => copy rest.cut('\n').0)
}
