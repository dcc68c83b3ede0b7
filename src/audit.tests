// Checks a printed game against the model. It takes only the other floors' announcements from the
// print, and works out the rest from the moves that were typed.
import ./examples { letter_of }
import ./floors { Bid, Side }
import ./minutes { hints }
import ./model { Charge, Model, Move, Parts, crowded_side, inches, pot, winners }
import ./outputs { between, squeezed }
import ./rebuilt { Habit, Pair }

const titles = ["Ground floor", "Second floor", "You", "Fourth floor", "Top floor"]
const headings = ["Ground", "Second", "You", "Fourth", "Top"]

const mentions = [
  "the ground floor", "the second floor", "you", "the fourth floor", "the top floor",
]

fn signed(gain: Int) -> Text {
  if gain > 0 { "+{gain}" } else { "{gain}" }
}

fn audit_debate(edit game: Model, printed: Str, move: Move) {
  // A hint begins with a floor's title too.
  lines = printed.replace(hints(is_rebuilt: game.pair is not none), "").lines()
  speeches = lines.filter(line => titles.any(title => line.starts_with("  {title} ")))
  expect speeches.size == 5

  var named = List<Side>()
  for turn, speech in speeches {
    floor = (game.jolts.size + turn) % 5
    words = speech.strip_prefix("  {titles[floor]} ") else panic("out of turn: {speech}")
    said = Side.from_name(words.cut(',').0.trim().lower_ascii()) else panic("no side in {speech}")
    bid = between(words, ", ", " ").to_int() else panic("no bid in {speech}")
    tiles = bid.with_noun("tile", "tiles")
    expect 1 <= bid <= 5
    expect words.cut('"').0.trim()
      == if bid >= 4 { "{said.name.upper_ascii()}, {tiles}!" } else { "{said}, {tiles}" }

    match floor {
      2 => { expect said == move.said and bid == move.bid }
      3 => { expect 2 * named.count(side => side == said) <= named.size }
      4 => { expect said == (game.confident else said) and bid < 4 }
      else => {}
    }

    named.push(said)
    game.hear(floor, said, bid)
  }
}

// Returns a jolt's cells in the minutes, such as ">L4! R* -5".
fn expected_cells(parts: Parts, index: Int, has_happened: Bool) -> Text {
  var cells = List<Text>()
  for floor, part in parts {
    edge = if floor == index % 5 { "|>" } else { "| " }
    tone = if part.bid >= 4 { "!" } else { "" }
    lie = if part.said != part.leaned { "*" } else { " " }
    deed = "{letter_of(part.leaned)}{lie}{signed(part.gain).pad_start(3)}"
    cells.push(
      "{edge}{letter_of(part.said)}{part.bid}{tone} {if has_happened { deed } else { "" }}"
    )
  }

  squeezed(cells.join(" "))
}

// When it's time to lean, the minutes hold all that the model works out the others' leans from.
fn audit_minutes(game: Model, printed: Str) {
  var rows: List<Text> = ["Jolt | {headings.join(" | ")} | Sway"]
  for index, parts in game.jolts {
    cells = expected_cells(parts, index, has_happened: true)
    rows.push("{index + 1} {cells} | {inches(parts)} {crowded_side(parts)}")
  }

  rows.push("now {expected_cells(game.coming, game.jolts.size, has_happened: false)} |")
  rows.push("Tiles | {List.filled_by(5, floor => "{game.tiles(floor)}").join(" | ")} |")
  rows.extend(game.minuted_rulings)
  written = between(printed, "MINUTES, taken by the central pillar\n", "\n\"")
  expect written.lines().map(row => squeezed(row)) == rows
}

// Each floor is drawn where it leaned, beside its own word, gain and tiles.
fn audit_picture(game: Model, parts: Parts, printed: Str) {
  rows = printed.lines().filter(line => line.has('|') and line.contains(" leaned ")).reversed()
  expect rows.size == 5

  for floor, part in parts {
    [_, rooms, caption] = rows[floor].split('|').list() else panic("no walls in {rows[floor]}")
    (left, some(right)) = rooms.cut(':') else panic("no pillar in {rooms}")
    expect left.size - right.size == if part.leaned is :left { 4 } else { -4 }
    expect squeezed(caption)
      == "{headings[floor]} said {part.said}, leaned {part.leaned} {signed(part.gain)} ({game.tiles(floor)})"
  }
}

fn expected_payout(parts: Parts) -> Text {
  won = winners(parts)
  if won.is_empty() {
    return "Nobody swung against the crowd, so no tiles change hands."
  }

  extra = match won.filter(floor => parts[floor].said == parts[floor].leaned) {
    [] => ""
    [honest] => " Honesty earns {mentions[honest]} {5 - won.size} more."
    else => " Honesty earns each winner 3 more."
  }

  names = won.map(floor => mentions[floor]).join(" and ")
  "The {crowded_side(parts)} is crowded, and loses {pot(parts)} tiles to {names}.{extra}"
}

// These go by the number of times that the lean changes on the way up.
const shapes = [
  "goes over in one piece, thinks better of it, and comes back",
  "bends in one place",
  "wriggles",
  "snakes",
  "snakes perfectly",
]

// Each accusation in the coming jolt gets the model's reply, and then the same question again.
fn audit_accusations(edit game: Model, printed: Str, charges: [Charge], bid: Bid?) {
  typed = charges.filter(charge => charge.jolt == game.jolts.size + 1)
  var rest = printed
  for charge in typed.sorted_by(charge => charge.is_at_lean) {
    question = if charge.is_at_lean {
      "Which way do you really lean? (left or right)"
    } else {
      "Your announcement? (left or right, and 1 to 5 tiles)"
    }

    reply = game.accuse(charge.suspect, charge.habit, if charge.is_at_lean { bid } else { none })
    exchange = "{question}\n{reply}\n"
    rest = rest.cut_text(exchange).1 else panic("no {exchange} in {rest}")
    expect rest.starts_with(question)
  }
}

fn audit_jolt(edit game: Model, printed: Str, move: Move) {
  audit_debate(edit game, printed, move)
  audit_minutes(game, printed)

  parts = game.shake(move.lean)
  audit_picture(game, parts, printed)
  runs = parts.chunks_by(part => part.leaned)
  expect squeezed(between(printed, "\nThe building ", ".")) == shapes[runs.size - 1]

  sway = "{inches(parts).with_noun("inch", "inches")} to the {crowded_side(parts)}"
  expect squeezed(between(printed, "Sway: ", "Minuted: ")) == "{sway}. {expected_payout(parts)}"
}

fn expected_verdict(tiles: [Int], is_rebuilt: Bool) -> Text {
  leaders = [0, 1, 2, 3, 4].filter(floor => tiles[floor] == tiles.max())
  if leaders.size == 5 { return "Everyone has what they came with" }
  if leaders == [2] { return "You win." }
  if leaders.has(2) { return "You tie for first place" }

  names = leaders.map(floor => mentions[floor]).join(" and ")
  "The meeting goes to {names}. There will be other earthquakes{if is_rebuilt { "." } else { "," }}"
}

fn expected_count(tiles: [Int]) -> Text {
  var lines = List<Text>()
  for held in reverse 0..501 {
    place = lines.size + 1
    for floor, title in titles {
      if tiles[floor] == held { lines.push("{place}. {title} {held}") }
    }
  }

  "Final count of tiles {lines.join(" ")} Total 500"
}

fn audit_ending(game: Model, printed: Str) {
  prose = squeezed(printed)
  expect prose.contains("The pagoda is standing.") and prose.contains("spirit of cooperation")
  expect prose.contains("moves to adjourn") == (game.jolts.size < 12)

  swayed = game.jolts.sum(parts => inches(parts)).with_noun("inch", "inches")
  expect prose.contains(match game.jolts.size {
    0 => "kept perfectly still"
    count => "In {count.with_noun("jolt", "jolts")} it swayed {swayed} in all."
  })

  expect prose.contains("A rigid tower would have swayed {5 * game.jolts.size}.")
    == game.jolts.any(parts => inches(parts) < 5)

  lies = game.jolts.sum(parts => parts.count(part => part.said != part.leaned))
  yours = game.jolts.count(parts => parts[2].said != parts[2].leaned)
  expect between(prose, "The minutes record ", ".")
    == if lies == 0 {
      "no lies"
    } else {
      "{lies.with_noun("lie", "lies")}, {yours} by the third floor"
    }

  if game.pair is some(pair) and game.jolts.size == 12 {
    expect printed.contains(
      ".\n\nThe carpenter owns up: the second floor was {pair.second}, and the fourth {pair.fourth}.\n\nFinal count"
    )
  } else {
    expect not prose.contains("carpenter")
      and not Habit.all.any(habit => prose.contains(habit.name))
  }

  tiles = List.filled_by(5, floor => game.tiles(floor))
  if game.jolts.size == 12 {
    expect prose.contains(
      "{expected_count(tiles)} {expected_verdict(tiles, game.pair is not none)}"
    )
    expect not prose.contains("Nobody wins")
  } else {
    adjourned = "The meeting stands adjourned after {game.jolts.size} of 12 jolts. Nobody wins."
    expect prose.ends_with("{expected_count(tiles)} {adjourned}")
    expect printed.lines().last() == adjourned
    for result in ["You win", "You tie", "goes to", "Everyone has"] {
      expect not prose.contains(result)
    }
  }
}

// `moves` has the player's move in each jolt that was finished. A rebuilt meeting has a `pair`.
// `dropped_bid` is the player's bid in the jolt that they left, if they made one.
pub fn audit_game(
  output: Str,
  moves: [Move],
  pair: Pair? = none,
  charges: [Charge] = [],
  dropped_bid: Bid? = none,
) {
  (played, some(ending)) = output.cut_text("--- Afterward") else panic("the game has no ending")
  jolts = played.split_text("--- Jolt ")
  expect output.count("Sway: ") == moves.size
  expect not output.lower_ascii().contains("nail")
  expect output.lines().all(line => line.size <= 80)

  var game = Model { pair }
  for index, move in moves {
    expect jolts[index + 1].starts_with("{index + 1} of 12 ")
    audit_accusations(edit game, jolts[index + 1], charges, move.bid)
    audit_jolt(edit game, jolts[index + 1], move)
  }

  if moves.size < 12 {
    audit_accusations(edit game, jolts[moves.size + 1], charges, dropped_bid)
  }

  audit_ending(game, ending)
}
