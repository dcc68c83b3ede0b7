// The end of the meeting: the pagoda stands, an engineer visits, and the tiles are counted.
import ./floors { Floor }
import ./meeting { Meeting, jolt_count, starting_tiles }
import ./picture
import ./prose { dashed_heading, mention, paragraph }
import ./rebuilt { Pair }
import ./stakes { Jolt }
import ./sway

fn survival(meeting: Meeting) -> Str {
  if meeting.is_over() {
    return "The earthquake has no further business. The pagoda is standing."
  }

  "The third floor moves to adjourn. The earthquake, lacking a quorum, withdraws. The pagoda is standing."
}

fn measurements(jolts: [Jolt]) -> Text {
  if jolts.is_empty() {
    return "My instruments show that all five floors kept perfectly still."
  }

  swayed = jolts.sum(jolt => sway.sway_of(jolt.leans).inches)
  rigid = 5 * jolts.size
  finding = if swayed < rigid {
    "A rigid tower would have swayed {rigid}. The rest canceled out, as one floor went to meet another's need."
  } else {
    "The floors moved as one, which in any other building would have worried me."
  }

  "In {jolts.size.with_noun("jolt", "jolts")} it swayed {swayed.with_noun("inch", "inches")} in all. {finding}"
}

fn footnote(jolts: [Jolt]) -> Text {
  yours = jolts.count(jolt => not jolt.told_truth(:third))
  lies = jolts.sum(jolt => Floor.all.count(floor => not jolt.told_truth(floor)))
  if lies == 0 {
    return "The minutes record no lies. The pillar has checked twice."
  }

  "The minutes record {lies.with_noun("lie", "lies")}, {yours} by the third floor. The engineer is not shown the minutes."
}

fn confession(pair: Pair) -> Text {
  "The carpenter owns up: the second floor was {pair.habit_of(:second)}, and the fourth {pair.habit_of(:fourth)}."
}

// Floors with the same number of tiles share a place.
fn place(tiles: [Int; 5], floor: Floor) -> Int { 1 + tiles.count(held => held > tiles[Int(floor)]) }

pub proof fn more_tiles_place_higher(tiles: [Int; 5], a: Floor, b: Floor) {
  claim (place(tiles, a) < place(tiles, b)) == (tiles[Int(a)] > tiles[Int(b)])
}

fn standings(tiles: [Int; 5]) -> Text {
  require tiles.all(held => 0 <= held <= 5 * starting_tiles)

  var text = "Final count of tiles"
  for floor in Floor.all.sorted_by(floor => place(tiles, floor)) {
    text.add("\n  {place(tiles, floor)}. {floor.title.pad_end(14)}")
    text.add("{tiles[Int(floor)]}".pad_start(3))
  }

  text + "\n     Total         {tiles.sum()}"
}

fn leaders_of(tiles: [Int; 5]) -> List<Floor> {
  claim every floor: Floor {
    result.has(floor) == tiles.all(held => held <= tiles[Int(floor)])
  }

  Floor.all.filter(floor => place(tiles, floor) == 1)
}

fn verdict(tiles: [Int; 5], is_rebuilt: Bool) -> Text {
  // You're told that you win just when you have more tiles than every other floor.
  claim result.starts_with("You win.") == [0, 1, 3, 4].all(other => tiles[other] < tiles[2])

  leaders = leaders_of(tiles)
  if leaders.size == 5 {
    return "Everyone has what they came with, and feels cheated."
  }

  if leaders == [:third] {
    return "You win. Your roof is now somewhat deeper than your rooms."
  }

  if leaders.has(:third) {
    return "You tie for first place, and must be gracious about it."
  }

  names = leaders.map(floor => mention(floor)).join(" and ")
  outlook = if is_rebuilt { "" } else { ", and nobody's habits will have changed" }
  "The meeting goes to {names}. There will be other earthquakes{outlook}."
}

pub fn closing(meeting: Meeting, pair: Pair) -> Text {
  // Nobody is judged to win or tie but on the tiles that twelve jolts have left.
  claim before verdict(tiles, _) { meeting.jolts.size == 12 and tiles == meeting.tiles }
  claim if meeting.jolts.size == 12 { verdict called }

  // The carpenter speaks after twelve jolts of a rebuilt meeting, and at no other time.
  claim (confession called) == (meeting.is_rebuilt and meeting.jolts.size == 12)

  // A shorter meeting ends with this line, whoever leads.
  claim if meeting.jolts.size < 12 {
    result.ends_with(
      "\nThe meeting stands adjourned after {meeting.jolts.size} of 12 jolts. Nobody wins."
    )
  }

  praise = "I have never seen such a spirit of cooperation."
  var notes = paragraph(footnote(meeting.jolts))
  if meeting.is_rebuilt and meeting.is_over() { notes.add("\n\n{confession(pair)}") }

  last_word = if meeting.is_over() {
    paragraph(verdict(meeting.tiles, meeting.is_rebuilt))
  } else {
    "The meeting stands adjourned after {meeting.jolts.size} of {jolt_count} jolts. Nobody wins."
  }

  """
    {dashed_heading("Afterward")}
    {paragraph(survival(meeting))}

    {picture.draw(none, _ => "").join("\n")}

    A visiting engineer walks round it twice, and is visibly moved.
    {paragraph("\"{measurements(meeting.jolts)} {praise}\"")}

    {notes}

    {standings(meeting.tiles)}

    {last_word}
    """
}

// The player can try an adjourned meeting again, so its ending is the same whatever the habits are.
pub proof fn an_adjourned_meeting_keeps_its_secret(meeting: Meeting, a: Pair, b: Pair) {
  require meeting.jolts.size < 12

  claim closing(meeting, a) == closing(meeting, b)
}
