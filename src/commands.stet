// Makes sense of a line that the player typed.
import ./floors { Announcement, Bid, Side }
import ./rebuilt { Accusation, Habit, Suspect }

pub type Command =
  | announce(Announcement)
  | lean(Side)
  | bad_bid  // Such as "left 6", "left, 6" or "left 3 bricks". But "left, 3 bricks" is unknown.
  | accuse(Accusation)
  | bad_accusation  // The first word is "accuse", but the rest isn't a floor and a habit.
  | minutes
  | hint
  | help
  | quit
  | unmentionable
  | unknown

table word_command(word: Str) -> Command {
  "left" or "l"                   => :lean(:left)
  "right" or "r"                  => :lean(:right)
  "minutes" or "m"                => :minutes
  "hint" or "hints"               => :hint
  "help" or "h" or "?" or "rules" => :help
  "quit" or "q" or "exit"         => :quit
  else                            => :unknown
}

fn mentions_nails(line: [u8]) -> Bool {
  for at, byte in line {
    if byte.lower_ascii() != 'n' { continue }

    begins_word = at == 0 or not line[at - 1].is_letter()
    if begins_word and line[at..].starts_with_no_case_ascii("nail") { return true }
  }

  false
}

fn first_word(line: [u8]) -> [u8] {
  rest = line[(line.find_where(byte => byte.is_letter()) else line.size)..]
  rest[..rest.find_where(byte => not byte.is_letter()) else rest.size]
}

const no_break_space = "\u{a0}"

// Returns the line in small letters, with ordinary spaces for no-break ones.
fn cleaned(line: [u8]) -> Text {
  var text = line.utf8_lossy().replace(no_break_space, " ")
  text.lower_from(0)  // In place, since a line may be very long.
  text
}

// Takes "accuse second wary" or "accuse fourth floor loud". `parse` has found "accuse" among any
// marks, which is enough to be shown an example. It's matched again here because a line such as
// "accuse: second wary" mustn't be ruled on.
fn accusation_in(text: Str) -> Accusation? {
  // A fifth word is already one too many, so the rest of a long line isn't split.
  (suspect, habit) = match text.words_n(5) {
    ["accuse", floor, name] | ["accuse", floor, "floor", name] => (floor, name)
    else => return none
  }

  Accusation { suspect: try Suspect.from_name(suspect), habit: try Habit.from_name(habit) }
}

// Turns "3 tiles!", "3 tile" or "3!" into "3".
fn bare_number(bid: Str) -> Str {
  quiet = bid.trim_suffix("!").trim_end()
  (quiet.strip_suffix("tiles") else quiet.trim_suffix("tile")).trim_end()
}

type Figure = legal(Bid) | out_of_range | not_a_number

fn figure_in(text: Str) -> Figure {
  number = bare_number(text).parse_int() catch e {
    return if e is :too_large { :out_of_range } else { :not_a_number }
  }

  :legal(Bid.of(number) else return :out_of_range)
}

// Takes the two halves of a line, such as "left," and "3 tiles!".
fn parse_announcement(opening: Str, rest: Str) -> Command {
  :lean(side) = word_command(opening.trim_suffix(",").trim_end()) else return :unknown
  match figure_in(rest) {
    :legal(bid) => :announce(Announcement { side, bid })
    :out_of_range => :bad_bid
    // A comma is understood only in a line that's otherwise an announcement.
    :not_a_number => if opening.ends_with(",") { :unknown } else { :bad_bid }
  }
}

// A line with a number can only be an announcement, and any other only a one-word command.
fn parse_announcement_or_word(text: Str) -> Command {
  number_at = text.find_in(ascii_set("0123456789+-")) else return word_command(text)
  parse_announcement(text[..number_at].trim_end(), text[number_at..])
}

// A word is a run of the letters A to Z, in either case, and any other byte only separates words.
spec fn is_in_word(line: [u8], at: Int) -> Bool { line.get(at) is some('a'..='z' | 'A'..='Z') }

spec fn has_nail_word(line: [u8]) -> Bool {
  any at in 0..line.size {
    not is_in_word(line, at - 1) and line[at..].starts_with_no_case_ascii("nail")
  }
}

spec fn has_accuse_first(line: [u8]) -> Bool {
  start = line.find_where(byte => byte is 'a'..='z' | 'A'..='Z') else return false
  line[start..].starts_with_no_case_ascii("accuse") and not is_in_word(line, start + 6)
}

// Takes an announcement such as "L3" or "LEFT, 5 tiles!", an accusation such as "accuse second
// wary", or one word such as "right" or "help", in any case and with any spacing.
pub fn parse(line: [u8]) -> Command {
  claim (result is :unmentionable) == has_nail_word(line)
  claim (result is :accuse(_) | :bad_accusation)
    == (has_accuse_first(line) and not has_nail_word(line))

  if mentions_nails(line) { return :unmentionable }
  if first_word(line).equals_no_case_ascii("accuse") {
    return :accuse(accusation_in(cleaned(line).trim()) else return :bad_accusation)
  }

  parse_announcement_or_word(cleaned(line).trim())
}
