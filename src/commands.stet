// Makes sense of a line that the player typed.
import ./floors { Announcement, Bid, Side }
import ./rebuilt { Accusation, Habit, Suspect }

pub type Command =
  | announce(Announcement)
  | lean(Side)
  | bad_bid  // The number after the side isn't from 1 to 5, or has stray words after it.
  | accuse(Accusation)
  | bad_accusation  // The first word is "accuse", but the rest isn't a floor and a habit.
  | minutes
  | hint
  | help
  | quit
  | unmentionable
  | unknown

table word_command(word: Str) -> Command {
  "left" or "l"                   => :lean(:left)
  "right" or "r"                  => :lean(:right)
  "minutes" or "m"                => :minutes
  "hint" or "hints"               => :hint
  "help" or "h" or "?" or "rules" => :help
  "quit" or "q" or "exit"         => :quit
  else                            => :unknown
}

const no_break_space = "\u{a0}"

fn mentions_nails(line: [u8]) -> Bool {
  for at, byte in line {
    if byte.lower_ascii() != 'n' { continue }

    begins_word = at == 0 or not line[at - 1].is_letter()
    if begins_word and line[at..].starts_with_no_case_ascii("nail") { return true }
  }

  false
}

fn first_word(line: [u8]) -> [u8] {
  rest = line[(line.find_where(byte => byte.is_letter()) else line.size)..]
  rest[..rest.find_where(byte => not byte.is_letter()) else rest.size]
}

// Turns "3 tiles!", "3 tile" or "3!" into "3".
fn bare_number(bid: Str) -> Str {
  quiet = bid.trim_suffix("!").trim_end()
  (quiet.strip_suffix("tiles") else quiet.trim_suffix("tile")).trim_end()
}

// Takes "accuse second wary" or "accuse fourth floor loud".
fn accusation_in(text: Str) -> Accusation? {
  // A fifth word is already one too many, so the rest of a long line isn't split.
  (suspect, habit) = match text.words_n(5) {
    ["accuse", floor, name] | ["accuse", floor, "floor", name] => (floor, name)
    else => return none
  }

  Accusation { suspect: try Suspect.from_name(suspect), habit: try Habit.from_name(habit) }
}

// A word is a run of the letters A to Z, in either case, and any other byte only separates words.
spec fn is_in_word(line: [u8], at: Int) -> Bool { line.get(at) is some('a'..='z' | 'A'..='Z') }

spec fn has_nail_word(line: [u8]) -> Bool {
  any at in 0..line.size {
    not is_in_word(line, at - 1) and line[at..].starts_with_no_case_ascii("nail")
  }
}

spec fn has_accuse_first(line: [u8]) -> Bool {
  start = line.find_where(byte => byte is 'a'..='z' | 'A'..='Z') else return false
  line[start..].starts_with_no_case_ascii("accuse") and not is_in_word(line, start + 6)
}

// Takes "left 3", "L3", "LEFT, 5 tiles!" or "right", in any case and with any spacing.
pub fn parse(line: [u8]) -> Command {
  claim (result is :unmentionable) == has_nail_word(line)
  claim (result is :accuse(_) | :bad_accusation)
    == (has_accuse_first(line) and not has_nail_word(line))

  if mentions_nails(line) { return :unmentionable }

  var plain = line.utf8_lossy().replace(no_break_space, " ")
  plain.lower_from(0)  // In place, since a line may be very long.
  text = plain.trim()
  if first_word(line).equals_no_case_ascii("accuse") {
    return :accuse(accusation_in(text) else return :bad_accusation)
  }

  number_at = text.find_in(ascii_set("0123456789+-")) else return word_command(text)
  opening = text[..number_at].trim_end()
  :lean(side) = word_command(opening.trim_suffix(",").trim_end()) else return :unknown
  number = bare_number(text[number_at..]).parse_int() catch e {
    // A comma is understood only in a line that's otherwise an announcement.
    return if e is :malformed and opening.ends_with(",") { :unknown } else { :bad_bid }
  }

  bid = Bid.of(number) else return :bad_bid
  :announce(Announcement { side, bid })
}
