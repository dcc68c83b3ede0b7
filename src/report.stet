// Puts a jolt into words: its heading, its speeches and what came of it.
import ./floors { Floor }
import ./habits
import ./meeting { Meeting, Speech, jolt_count }
import ./picture
import ./prose { dashed_heading, mention, paragraph, signed }
import ./remarks
import ./stakes { Jolt }
import ./sway

pub fn heading(meeting: Meeting) -> Text {
  require not meeting.is_over()

  rule = dashed_heading("Jolt {meeting.jolts.size + 1} of {jolt_count}")
  "{rule}\n{remarks.agenda[meeting.jolts.size]}\n"
}

pub fn speech_line(speech: Speech, remark: Text?) -> Text {
  side = speech.said.side.name
  tiles = speech.said.bid.with_noun("tile", "tiles")
  words = if habits.sounds_confident(speech.said) {
    "{side.upper_ascii()}, {tiles}!"
  } else {
    "{side}, {tiles}"
  }

  ending = if remark is some(line) { "{words.pad_end(17)}\"{line}\"" } else { words }
  "  {speech.floor.title.pad_end(14)}{ending}"
}

fn caption(jolt: Jolt, floor: Floor, tiles: Int) -> Text {
  said = "said {jolt.said[Int(floor)].side},".pad_end(12)
  leaned = "leaned {jolt.leans[Int(floor)]}".pad_end(13)
  gain = signed(jolt.gain(floor)).pad_start(4)
  "{floor.heading.pad_end(8)}{said}{leaned}{gain}{"({tiles})".pad_start(7)}"
}

fn movement(jolt: Jolt) -> Text {
  shape = match sway.count_bends(jolt.leans) {
    0 => "goes over in one piece, thinks better of it, and comes back"
    1 => "bends in one place"
    2 => "wriggles"
    3 => "snakes"
    else => "snakes perfectly"
  }

  "The building {shape}. Sway: {sway.sway_of(jolt.leans).text()}."
}

fn payout(jolt: Jolt) -> Text {
  winners = Floor.all.filter(floor => jolt.outcome(floor) is :won)
  if winners.is_empty() {
    return "Nobody swung against the crowd, so no tiles change hands."
  }

  crowded = sway.sway_of(jolt.leans).toward
  names = winners.map(floor => mention(floor)).join(" and ")
  var text = "The {crowded} is crowded, and loses {jolt.pot()} tiles to {names}."
  honest = winners.filter(floor => jolt.told_truth(floor))
  if honest.first() is some(first) {
    who = if honest.size == 2 { "each winner" } else { mention(first) }
    text.add(" Honesty earns {who} {jolt.honesty_bonus(first)} more.")
  }

  text
}

// `tiles` is what each floor holds after the jolt.
pub fn aftermath(jolt: Jolt, tiles: [Int; 5], remark: Str) -> Text {
  """
    {picture.draw(jolt.leans, floor => caption(jolt, floor, tiles[Int(floor)])).join("\n")}
    {paragraph(movement(jolt))}
    {paragraph(payout(jolt))}
    {paragraph("Minuted: {remark}")}
    """
}
