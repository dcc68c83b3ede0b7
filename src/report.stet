// Puts the state of the game into words.
import unicode/wrapping
import ./floors { Floor }
import ./habits
import ./meeting { Meeting, Ruling, Speech, fine, jolt_count, starting_tiles }
import ./picture
import ./rebuilt { Accusation, Habit }
import ./remarks
import ./stakes { Jolt }
import ./sway

pub fn paragraph(text: Str) -> Text {
  wrapping.at_spaces(text, 78.0, word => F64(word.char_count())).join("\n")
}

pub fn signed(tiles: Int) -> Text {
  if tiles > 0 { "+{tiles}" } else { "{tiles}" }
}

// Names a floor in the middle of a sentence.
pub fn mention(floor: Floor) -> Text {
  if floor is :third { "you" } else { "the {floor} floor" }
}

pub fn opening(seed: Int, is_rebuilt: Bool) -> Text {
  """
    FIVE FLOORS IN DISAGREEMENT
    Extraordinary meeting no. {seed}

    {picture.draw(none, floor => floor.title).join("\n")}

    An earthquake has been noted, and the five storeys convene to discuss it.
    You are the third. The central pillar takes the minutes.

    {rules(is_rebuilt)}
    """
}

fn rules_on_habits(is_rebuilt: Bool) -> Text {
  if not is_rebuilt {
    return "Each of your colleagues has a habit, and has had it for some centuries."
  }

  """
    The ground and top floors have had their habits for some centuries. The second
    and fourth have been rebuilt. They talk as they always did, but each leans by
    a different one of these:
    {Habit.all.map(habit => "  {habit.name.pad_end(10)}{habit.summary}").join("\n")}
    You may accuse either, as in "accuse second wary". If you are right, it pays
    you a tile for each jolt still to come. If you are wrong, you pay it {fine}, and
    may try another habit. After two fines, you are heard only while you could
    pay another and still afford to lose every jolt that is left.
    """
}

pub fn rules(is_rebuilt: Bool) -> Text {
  """
    There are {jolt_count} jolts. Everyone starts with {starting_tiles} roof tiles; finish with the most.
      1. In turn, each floor announces a side and bids 1 to 5 tiles, as in
         "left 3" or "r5". A bid of 4 or 5 SOUNDS CONFIDENT.
      2. Then all secretly lean, "left" or "right". Lying is in order.
      3. The crowded side loses its bids to those who swung against it, who share
         them in proportion to their own bids.
      4. A winner who told the truth takes one more tile from every loser.
    {rules_on_habits(is_rebuilt)}
    Study the minutes. At any time: minutes (or m), hint, help, quit.
    """
}

pub fn heading(meeting: Meeting) -> Text {
  require not meeting.is_over()

  rule = "--- Jolt {meeting.jolts.size + 1} of {jolt_count} ".pad_end(78, '-')
  "{rule}\n{remarks.agenda[meeting.jolts.size]}\n"
}

pub fn speech_line(speech: Speech, remark: Text?) -> Text {
  side = speech.said.side.name
  tiles = speech.said.bid.with_noun("tile", "tiles")
  words = if habits.sounds_confident(speech.said) {
    "{side.upper_ascii()}, {tiles}!"
  } else {
    "{side}, {tiles}"
  }

  ending = if remark is some(line) { "{words.pad_end(17)}\"{line}\"" } else { words }
  "  {speech.floor.title.pad_end(14)}{ending}"
}

pub fn ruling_line(ruling: Ruling) -> Text {
  Accusation { suspect, habit } = ruling.accusation
  tiles = ruling.payment().with_noun("tile", "tiles")
  if ruling.is_upheld {
    "Upheld. The {suspect} floor is {habit}, and pays you {tiles}."
  } else {
    "Dismissed. The {suspect} floor is not {habit}, and you pay it {tiles}."
  }
}

// Refuses an accusation that would have been heard if the player had `needed` tiles.
pub fn want_of_tiles(meeting: Meeting, needed: Int) -> Text {
  is_last_jolt = meeting.jolts.size == jolt_count - 1
  advice = if is_last_jolt { "" } else { " Fewer will do after this jolt." }
  """
    You cannot spare {fine} tiles for a fine, with the earthquake still to pay for.
    You have {meeting.tiles[Int(Floor.third)]} tiles, and would need {needed}.{advice}
    """
}

fn caption(jolt: Jolt, floor: Floor, tiles: Int) -> Text {
  said = "said {jolt.said[Int(floor)].side},".pad_end(12)
  leaned = "leaned {jolt.leans[Int(floor)]}".pad_end(13)
  gain = signed(jolt.gain(floor)).pad_start(4)
  "{floor.heading.pad_end(8)}{said}{leaned}{gain}{"({tiles})".pad_start(7)}"
}

fn movement(jolt: Jolt) -> Text {
  shape = match sway.count_bends(jolt.leans) {
    0 => "goes over in one piece, thinks better of it, and comes back"
    1 => "bends in one place"
    2 => "wriggles"
    3 => "snakes"
    else => "snakes perfectly"
  }

  "The building {shape}. Sway: {sway.sway_of(jolt.leans).text()}."
}

fn payout(jolt: Jolt) -> Text {
  winners = Floor.all.filter(floor => jolt.outcome(floor) is :won)
  if winners.is_empty() {
    return "Nobody swung against the crowd, so no tiles change hands."
  }

  crowded = sway.sway_of(jolt.leans).toward
  names = winners.map(floor => mention(floor)).join(" and ")
  var text = "The {crowded} is crowded, and loses {jolt.pot()} tiles to {names}."
  honest = winners.filter(floor => jolt.told_truth(floor))
  if honest.first() is some(first) {
    who = if honest.size == 2 { "each winner" } else { mention(first) }
    text.add(" Honesty earns {who} {jolt.honesty_bonus(first)} more.")
  }

  text
}

// `tiles` is what each floor holds after the jolt.
pub fn aftermath(jolt: Jolt, tiles: [Int; 5], remark: Str) -> Text {
  """
    {picture.draw(jolt.leans, floor => caption(jolt, floor, tiles[Int(floor)])).join("\n")}
    {paragraph(movement(jolt))}
    {paragraph(payout(jolt))}
    {paragraph("Minuted: {remark}")}
    """
}

// Floors with the same number of tiles share a place.
pub fn place(tiles: [Int; 5], floor: Floor) -> Int {
  1 + tiles.count(held => held > tiles[Int(floor)])
}

pub proof fn more_tiles_place_higher(tiles: [Int; 5], a: Floor, b: Floor) {
  claim (place(tiles, a) < place(tiles, b)) == (tiles[Int(a)] > tiles[Int(b)])
}

pub fn standings(tiles: [Int; 5]) -> Text {
  require tiles.all(held => 0 <= held <= 5 * starting_tiles)

  var text = "Final count of tiles"
  for floor in Floor.all.sorted_by(floor => place(tiles, floor)) {
    text.add("\n  {place(tiles, floor)}. {floor.title.pad_end(14)}")
    text.add("{tiles[Int(floor)]}".pad_start(3))
  }

  text + "\n     Total         {tiles.sum()}"
}
