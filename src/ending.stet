// The end of the meeting: the pagoda stands, an engineer visits, and the tiles are counted.
import ./floors { Floor }
import ./meeting { Meeting, jolt_count }
import ./picture
import ./report { mention, paragraph, place }
import ./stakes { Jolt }
import ./sway

fn survival(meeting: Meeting) -> Str {
  if meeting.is_over() {
    return "The earthquake has no further business. The pagoda is standing."
  }

  "The third floor moves to adjourn. The earthquake, lacking a quorum, withdraws. The pagoda is standing."
}

fn measurements(jolts: [Jolt]) -> Text {
  if jolts.is_empty() {
    return "My instruments show that all five floors kept perfectly still."
  }

  swayed = jolts.sum(jolt => sway.sway_of(jolt.leans).inches)
  rigid = 5 * jolts.size
  finding = if swayed < rigid {
    "A rigid tower would have swayed {rigid}. The rest canceled out, as one floor went to meet another's need."
  } else {
    "The floors moved as one, which in any other building would have worried me."
  }

  "In {jolts.size.with_noun("jolt", "jolts")} it swayed {swayed.with_noun("inch", "inches")} in all. {finding}"
}

fn footnote(jolts: [Jolt]) -> Text {
  yours = jolts.count(jolt => not jolt.told_truth(:third))
  lies = jolts.sum(jolt => Floor.all.count(floor => not jolt.told_truth(floor)))
  if lies == 0 {
    return "The minutes record no lies. The pillar has checked twice."
  }

  "The minutes record {lies.with_noun("lie", "lies")}, {yours} by the third floor. The engineer is not shown the minutes."
}

fn leaders_of(tiles: [Int; 5]) -> List<Floor> {
  claim every floor: Floor {
    result.has(floor) == tiles.all(held => held <= tiles[Int(floor)])
  }

  Floor.all.filter(floor => place(tiles, floor) == 1)
}

fn verdict(tiles: [Int; 5]) -> Text {
  // You're told that you win just when you have more tiles than every other floor.
  claim result.starts_with("You win.") == [0, 1, 3, 4].all(other => tiles[other] < tiles[2])

  leaders = leaders_of(tiles)
  if leaders.size == 5 {
    return "Everyone has what they came with, and feels cheated."
  }

  if leaders == [:third] {
    return "You win. Your roof is now somewhat deeper than your rooms."
  }

  if leaders.has(:third) {
    return "You tie for first place, and must be gracious about it."
  }

  names = leaders.map(floor => mention(floor)).join(" and ")
  "The meeting goes to {names}. There will be other earthquakes, and nobody's habits will have changed."
}

pub fn closing(meeting: Meeting) -> Text {
  // Nobody is judged to win or tie but on the tiles that twelve jolts have left.
  claim before verdict(tiles) { meeting.jolts.size == 12 and tiles == meeting.tiles }
  claim if meeting.jolts.size == 12 { verdict called }

  // A shorter meeting ends with this line, whoever leads.
  claim if meeting.jolts.size < 12 {
    result.ends_with(
      "\nThe meeting stands adjourned after {meeting.jolts.size} of 12 jolts. Nobody wins."
    )
  }

  praise = "I have never seen such a spirit of cooperation."
  last_word = if meeting.is_over() {
    paragraph(verdict(meeting.tiles))
  } else {
    "The meeting stands adjourned after {meeting.jolts.size} of {jolt_count} jolts. Nobody wins."
  }

  """
    {"--- Afterward ".pad_end(78, '-')}
    {paragraph(survival(meeting))}

    {picture.draw(none, _ => "").join("\n")}

    A visiting engineer walks round it twice, and is visibly moved.
    {paragraph("\"{measurements(meeting.jolts)} {praise}\"")}

    {paragraph(footnote(meeting.jolts))}

    {report.standings(meeting.tiles)}

    {last_word}
    """
}
