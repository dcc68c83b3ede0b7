import ./floors { Floor }
import ./meeting { Speech }
import ./report

test "an announcement may be long or short" {
  expect parse(each("left 3", "l3", "  LEFT\t3 ", "L 3"))
    == :announce(Announcement { side: :left, bid: 3 })
  expect parse("r1") == :announce(Announcement { side: :right, bid: 1 })
  expect parse("right 5") == :announce(Announcement { side: :right, bid: 5 })
}

test "every announcement is read as itself" {
  (word, side) =
    each(("left", Side.left), ("l", Side.left), ("right", Side.right), ("r", Side.right))
  bid = each(1..=5)
  expect parse("{word}{each("", " ")}{bid}") == :announce(Announcement { side, bid: Bid(bid) })
}

test "every announcement is read back as any floor is printed saying it" {
  floor = each(Floor.all)
  said = Announcement { side: each(Side.all), bid: Bid(each(1..=floors.max_bid)) }
  printed = report.speech_line(Speech { floor, said }, none)
  expect parse(printed.trim().trim_prefix(floor.title)) == :announce(said)
}

test "a side alone is a lean" {
  expect parse(each("left", "L")) == :lean(:left)
  expect parse(each("Right ", "r")) == :lean(:right)
}

test "each other command is known by all of its names" {
  expect parse(each("minutes", "m")) == :minutes
  expect parse(each("hint", "hints")) == :hint
  expect parse(each("help", "h", "?", "rules")) == :help
  expect parse(each("quit", "q", "exit")) == :quit
}

test "a bid is a whole number from 1 to 5" {
  expect parse(each("l0", "l6", "left -1", "r 2.5", "r 3 4", "r 99999999999999999999999"))
    == :bad_bid
}

test "anything else is unknown" {
  expect parse(each("", "up 3", "3", "left right", "quit 3", "é3", "snail")) == :unknown
  expect parse([255, 0, '3']) == :unknown
}

test "one subject is out of order" {
  expect parse(each("nails", "What about a NAIL?", "left 3 nails")) == :unmentionable
}

test "no line is too strange to read" (line: List<u8>) { _ = parse(line) }
