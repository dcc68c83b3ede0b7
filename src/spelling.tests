// Runs the whole game, and types moves in odd ways, mistakes, and words among marks.
import server/scenarios
import ./floors { Side }
import ./inputs { input_for, typing }
import ./main { transcript, with_game }
import ./model { Move }
import ./outputs { answers, between, example_accusation, silence }

// Returns the line that's printed after this is typed as the first announcement.
fn reply_to(line: Str) -> Text { between(transcript("{line}\n"), "1 to 5 tiles)\n", "\n") }

// Returns the first line that's printed after each question. It's empty before a jolt or the
// ending.
fn first_replies(output: Str) -> List<Text> {
  output.split_text("? (left or right")[1..].map(rest => between(rest, "\n", "\n"))
}

// Moves, however they're spelled.

test "a move is played when it's typed as the game prints it" with scenarios {
  with_game(() => {
    expect reply_to("left, 3 tiles") == "  You           left, 3 tiles"
    expect reply_to("LEFT, 5 tiles!") == "  You           LEFT, 5 tiles!"
  })
}

test "only the bid makes a move confident, and no spelling changes the game" with scenarios {
  with_game(() => {
    spelled =
      "left, 3 tiles\nr\nRIGHT, 5 tiles!\nl\nLEFT, 2 tiles!\nl\nr,4tile\nr\nleft 1 tiles !\nquit\n"
    expect transcript(spelled, 11) == transcript("l3\nr\nr5\nl\nl2\nl\nr4\nr\nl1\nquit\n", 11)
  })
}

// Returns the player's announcements, as they're printed in the debates and then in the minutes.
fn printed_moves(output: Str) -> (List<Text>, List<Text>) {
  var spoken = List<Text>(), minuted = List<Text>()
  for line in output.lines() {
    if line.strip_prefix("  You ") is some(words) { spoken.push(words.trim()) }
    if line.split('|').list() is ["  now ", _, _, cell, ..] {
      minuted.push(cell.trim().trim_prefix(">"))
    }
  }

  (spoken, minuted)
}

// Returns what `input_for` does, with these words for the announcements.
fn input_saying(words: [Text], moves: [Move]) -> Text {
  List.filled_by(moves.size, at => "{words[at]}\nminutes\n{moves[at].lean}\n").join("")
}

test "any game is repeated by typing back its moves" (seed: Int, moves: [Move; 12]) with scenarios {
  with_game(() => {
    output = transcript(input_for(moves), seed)
    (spoken, minuted) = printed_moves(output)
    expect transcript(input_saying(spoken, moves), seed) == output
    expect transcript(input_saying(minuted, moves), seed) == output
  })
}

// Mistakes.

test "a mistake is explained, and costs nothing" with scenarios {
  with_game(() => {
    output = transcript("left\nleft 9\nup\nhelp\nleft 2\nright 1\n\nright\n")
    for reply in ["needs tiles", "standing orders", "cannot minute", "has closed", "Upright"] {
      expect output.count(reply) == 1
    }

    expect output.cut_text("Sway: ").1 == transcript("left 2\nright\n").cut_text("Sway: ").1
  })
}

test "odd spellings are played, and near misses get their own replies" with scenarios {
  input =
    "left\n\n>L4!\nleft, 3 bricks\nleft 3 bricks\nL4!\r\n\nl6\nR\r\nl+3\nl\nleft 03\nr\nexit\nl1\n"
  not_understood = "The pillar cannot minute that. Try \"left 2\", or \"help\"."
  with_game(() => {
    expect first_replies(transcript(input)) == [
      "An opinion needs tiles behind it, as in \"left 2\".",
      not_understood,
      not_understood,
      not_understood,
      "The standing orders allow only a side and a number from 1 to 5, as in \"left 2\".",
      "  You           LEFT, 4 tiles!",
      "Upright is not on the agenda. Try \"left\", \"right\" or \"help\".",
      "Bidding has closed. Just a side, please.",
      "",
      "  You           left, 3 tiles",
      "",
      "  You           left, 3 tiles",
      "",
      "",
    ]
  })
}

test "a bad or late bid gets the same reply, however it's spelled" with scenarios {
  with_game(() => {
    spelled = "left, 6 tiles\nRIGHT, 0 tiles!\nleft 3 nails\nleft 3 bricks\nright, 1 tile\nleft, 3 tiles\nLEFT, 6 tiles!\nleft\nquit\n"
    output = transcript(spelled, 11)
    expect output == transcript("left 6\nleft 6\nnails\nleft 6\nr1\nl3\nl6\nleft\nquit\n", 11)
    expect output.count("standing orders") == 3 and output.count("Bidding has closed") == 2
  })
}

test "a legal bid in the wrong words is shown the right ones" with scenarios {
  with_game(() => {
    expect reply_to(each("left 3 bricks", "r, 1 brick", "LEFT 4!!", "left - 3"))
      .contains("\"left 2\"")
  })
}

test "any try at an announcement is played, or is shown a line that would be" (
  side: Side,
  gap: Text,
  bid: Int?,
  tail: Text,
) with scenarios {
  line = "{side}{gap}{bid.map(tiles => "{tiles}") else ""}{tail}".replace("\n", " ")
  with_game(() => {
    reply = reply_to(line)
    if reply.starts_with("  You ") { return }
    if line.lower_ascii().contains("nail") and reply.contains(silence) { return }

    example = reply.split('"').get(1) else panic("no example in: {reply}")
    expect reply_to(example).starts_with("  You ")
    expect reply.size <= 80
  })
}

// Words, and the marks and spaces between them.

test "nails get only a silence, at either question" with scenarios {
  with_game(() => {
    lines = transcript("right 5 nails\nl2\nleft, with a NAIL\nr\n").lines().map(line => copy line)
    expect lines.count(line => line == silence) == 2

    var rest = lines.filter(line => line != silence)
    rest.dedup()  // The question is asked again.
    expect rest.join("\n") + "\n" == transcript("l2\nr\n")
  })
}

test "quotes, dashes and dots hide no word, at either question" with scenarios {
  input = """
    “nails”
    what about…nails?
    ¿nails?
    left 3—nails
    accuse—second wary
    accuse… second wary
    "accuse second wary"
    snails
    left 3
    “Nails”
    “accuse second wary”
    accuse—nails
    accused second wary
    right
    m
    quit
    """
  plain = typing("nails nails nails nails accuse accuse accuse up l3 nails accuse nails up r m q")
  with_game(() => {
    output = transcript(input, 11, "--habits wary,nervous")
    expect output == transcript(plain, 11, "--habits wary,nervous")
    expect output.count(silence) == 6 and output.count(example_accusation) == 4
  })
}

test "commands have other names, digits hide no word, and the last line needs no end"
    with scenarios {
  with_game(() => {
    output = transcript("hints\n?\n3 accuse\nr2\nh\nrules\n3nails\nl", 3, "--habits wary,contrary")
    expect output
      == transcript(typing("hint help accuse r2 help help nails l"), 3, "--habits wary,contrary")
    expect answers(output) == [example_accusation, silence]
    expect output.count("Sway: ") == 1
  })
}

// Returns the text with a no-break space for each "~".
fn unbreakable(text: Str) -> Text { text.replace("~", "\u{a0}") }

test "no-break spaces work in a move, an accusation and a command" with scenarios {
  input = "accuse~second wary\n~LEFT,~5~tiles!~\naccuse fourth~~floor~loud\nleft~3\nright~\n~minutes\nquit~\nl1\n"
  with_game(() => {
    output = transcript(unbreakable(input), 11, "--habits wary,nervous")
    expect output == transcript(input.replace("~", " "), 11, "--habits wary,nervous")
    expect answers(output) == [
      "Upheld. The second floor is wary, and pays you 12 tiles.",
      "Dismissed. The fourth floor is not loud, and you pay it 8 tiles.",
    ]
  })
}

test "an ordinary meeting finds the same words, and plays no move in quotes" with scenarios {
  input = "thumb–nail\nénails\naccuse—second wary\n“left 3”\nleft~6\nleft~3\n‘nails’\nsnails\n~left\nquit\n"
  with_game(() => {
    expect transcript(unbreakable(input), 6)
      == transcript(typing("nails nails up up l6 l3 nails up left quit"), 6)
  })
}
