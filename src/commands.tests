import tasks
import ./floors { Floor }
import ./meeting { Speech }
import ./report

test "an announcement may be long or short" {
  expect parse(each("left 3", "l3", "  LEFT\t3 ", "L 3"))
    == :announce(Announcement { side: :left, bid: 3 })
  expect parse("r1") == :announce(Announcement { side: :right, bid: 1 })
  expect parse("right 5") == :announce(Announcement { side: :right, bid: 5 })
}

// Returns every way to write these parts in order, with and without a space between each two.
fn spacings(parts: [Text]) -> List<Text> {
  var lines: List<Text> = [""]
  for part in parts {
    lines = lines.flat_map(line => ["{line}{part}", "{line} {part}"])
  }

  lines
}

// Returns every way to announce this side and bid, in small letters and in capitals.
fn spellings(side: Str, bid: Str) -> List<Text> {
  var lines = List<Text>()
  for comma in ["", ","] {
    for noun in ["", "tile", "tiles"] {
      for shout in ["", "!"] { lines.append(spacings([side, comma, bid, noun, shout])) }
    }
  }

  lines + lines.map(line => line.upper_ascii())
}

test "every announcement is read as itself" {
  (word, side) =
    each(("left", Side.left), ("l", Side.left), ("right", Side.right), ("r", Side.right))
  bid = each(1..=5)
  for line in spellings(word, "{bid}") {
    expect parse(line) == :announce(Announcement { side, bid: Bid(bid) })
  }
}

test "a bid may have a plus sign or leading zeros" {
  expect parse(each("l+3", "left 03", "left, +3 tiles"))
    == :announce(Announcement { side: :left, bid: 3 })
}

test "a bid outside 1 to 5 is a bad one, however it's spelled" {
  for line in spellings("left", each("0", "6", "33", "-1", "99999999999999999999999")) {
    expect parse(line) == :bad_bid
  }
}

test "the parts of an announcement come in order, and at most once each" {
  words = ["left", ",", "3", "tile", "tiles", "!", "s"]
  allowed = Set.of(spellings("left", "3"))
  var lines: List<Text> = [""]
  for _ in 0..5 {
    lines = lines.flat_map(line => words.map(word => "{line} {word}"))
    for line in lines { expect (parse(line) is :announce(_)) == allowed.has(line) }
  }
}

test "every announcement is read back as any floor is printed saying it" {
  floor = each(Floor.all)
  said = Announcement { side: each(Side.all), bid: Bid(each(1..=floors.max_bid)) }
  printed = report.speech_line(Speech { floor, said }, none)
  expect parse(printed.trim().trim_prefix(floor.title)) == :announce(said)
}

test "a side alone is a lean" {
  expect parse(each("left", "L")) == :lean(:left)
  expect parse(each("Right ", "r")) == :lean(:right)
}

test "each other command is known by all of its names" {
  expect parse(each("minutes", "m")) == :minutes
  expect parse(each("hint", "hints")) == :hint
  expect parse(each("help", "h", "?", "rules")) == :help
  expect parse(each("quit", "q", "exit")) == :quit
}

test "a bid is a whole number from 1 to 5" {
  expect parse(each("l0", "l6", "left -1", "r 2.5", "r 3 4", "r 99999999999999999999999"))
    == :bad_bid
}

test "a bid can't have other words after it" {
  expect parse(each("left 3 bricks", "l3 tiless", "l3 tiletiles", "l3!!", "l3! tiles", "l3,"))
    == :bad_bid
}

test "anything else is unknown" {
  expect parse(each("left,", "left!", "left tiles", "l,,3", "left, 3 bricks", "left, 2.5", ">L4!"))
    == :unknown
  expect parse(each("", "up 3", "3", "left right", "quit 3", "é3", "snail")) == :unknown
  expect parse([255, 0, '3']) == :unknown
}

test "an accusation may be in any case, with any spaces, and with or without \"floor\"" {
  suspect = each(Suspect.all)
  habit = each(Habit.all)
  for line in ["accuse {suspect} {habit}", " Accuse  {suspect}\tfloor   {habit} "] {
    expect parse(line) == :accuse(Accusation { suspect, habit })
    expect parse(line.upper_ascii()) == :accuse(Accusation { suspect, habit })
  }
}

test "any other line whose first word is \"accuse\" is a bad accusation" {
  rest = each(
    "",
    " second",
    " second floor",
    " top loud",
    " third loud",
    " second shy",
    " wary second",
    " second loud twice",
    " second floor floor loud",
    " the second wary",
    " secondwary",
    " 2 wary",
    " second wary!",
    ": second wary",
    " left 3",
  )
  expect parse("accuse{rest}") == :bad_accusation
}

test "a line with another first word is no accusation" {
  expect parse(each("accused second wary", "accusesecond wary", "i accuse second wary")) == :unknown
}

test "one subject is out of order" {
  expect parse(each("nails", "What about a NAIL?", "left 3 nails", "LEFT, 3 NAILS!"))
    == :unmentionable
  expect parse(each("accuse second nails", "accuse second wary nail")) == :unmentionable
}

type Word = nail | nails | snails | accuse | accused | second | floor | wary | left | tiles | quit

// Returns the characters that aren't letters from A to Z.
fn marks_in(text: Str) -> Text {
  Text.from_chars(text.char_list().filter(mark => mark is not 'a'..='z' | 'A'..='Z'))
}

test "words are found whatever marks stand around them" (opening: Text, words: List<(Word, Char)>) {
  var line = marks_in(opening)
  for (word, mark) in words {
    gap = marks_in("{mark}")
    line.add("{word}{if gap.is_empty() { "—" } else { gap }}")
  }

  command = parse(each(line, line.upper_ascii()))
  has_nails = words.any(((word, _)) => word is :nail | :nails)
  expect (command is :unmentionable) == has_nails
  expect (command is :accuse(_) | :bad_accusation)
    == (not has_nails and words.first() is some((:accuse, _)))
}

test "any gap may be made of spaces or no-break spaces" (is_no_break: [Bool; 12], stray: Text) {
  parts = each(
    "left|,|3|tiles|!",
    "r|6",
    "right",
    "accuse|fourth|floor|wary",
    "accuse|second",
    "quit",
    "?",
    "left|3|nails",
    "",
    "l|3|{stray}",
    stray,
  )
  var line = ""
  for at, part in "|{parts}|".split('|').list() {
    line.add(part + if is_no_break[at % 12] { "\u{a0}" } else { " " })
  }

  expect parse(line) == parse(line.replace("\u{a0}", " "))
}

test "no line is too strange to read" (line: List<u8>) { _ = parse(line) }

// A 50 MB line may take 300 MB, and reading it takes 100 of those. So parsing gets less than four
// times the line's size.
fn parse_frugally(line: Str) -> Command {
  tasks.isolated(limits: tasks.Limits { memory: 3 * line.size }, () => parse(line))
}

const long_line_bytes = 100_000

test "a long line of commas or short words takes little memory" {
  (start, unit, command) = each(
    ("", "a", Command.unknown),
    ("", ",", Command.unknown),
    ("", "\u{0}", Command.unknown),
    ("", "1,2,", Command.unknown),
    ("accuse", " a", Command.bad_accusation),
  )
  expect parse_frugally(start + unit.repeat(long_line_bytes / unit.size)) == command
}

// However a line begins, and whatever it goes on to repeat.
test "any long line takes little memory" (first: Char, rest: Text) {
  start = each("", "left ", "LEFT, 3", "accuse ", "accuse second floor ")
  unit = "{first}{rest}{each("", " ")}"
  _ = parse_frugally(start + unit.repeat(long_line_bytes.ceil_div(unit.size)))
}
