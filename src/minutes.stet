// The central pillar's record, which has everything that the habits depend on.
import ./floors { Announcement, Floor, Side }
import ./habits
import ./meeting { Meeting, opener }
import ./prose
import ./replies
import ./stakes { Jolt }
import ./sway

const key = """
  "L4! R* -5": said left, bid 4, sounded confident; leaned right, a lie; lost 5.
  ">" spoke first. Turns go up the building, and round to the ground.
  """

// These point at each habit without giving it away.
pub fn hints(is_rebuilt: Bool) -> Text {
  (second, fourth) = if is_rebuilt {
    (
      "New timber. Try each habit in the rules against the minutes.",
      "The same. If two habits both fit, try changing your own.",
    )
  } else {
    (
      "Compare its volume with its accuracy.",
      "Believes all it hears, even from itself. Counts. Hates crowds.",
    )
  }

  """
    In the margin of the minutes, in very small writing:
      Ground floor  Honest as a rule. Takes things hard, but not for long.
      Second floor  {second}
      Fourth floor  {fourth}
      Top floor     Has no ideas. Listens to the very end for someone who has.
      All four      If they split two and two, the third floor is the crowd
                    whichever way it leans. It might try talking them out of that.
    """
}

fn letter(side: Side) -> Str {
  if side is :left { "L" } else { "R" }
}

fn word(said: Announcement, is_first: Bool) -> Text {
  marker = if is_first { ">" } else { " " }
  tone = if habits.sounds_confident(said) { "!" } else { " " }
  "{marker}{letter(said.side)}{said.bid}{tone}"
}

fn deed(jolt: Jolt, floor: Floor) -> Text {
  lie = if jolt.told_truth(floor) { " " } else { "*" }
  "{letter(jolt.leans[Int(floor)])}{lie}{prose.signed(jolt.gain(floor)).pad_start(3)}"
}

fn row(label: Str, last: Str, cell: fn(Floor) -> Text) -> Text {
  cells = Floor.all.map(floor => cell(floor).pad_end(12)).join("|")
  "{"{label.pad_start(5)} |{cells}| {last}".trim_end()}\n"
}

pub fn write_up(meeting: Meeting) -> Text {
  var text = "MINUTES, taken by the central pillar\n"
  text.add(row("Jolt", "Sway", floor => " {floor.heading}"))
  for index, jolt in meeting.jolts {
    moved = sway.sway_of(jolt.leans)
    text.add(row("{index + 1}", "{moved.inches} {moved.toward}", floor => {
      "{word(jolt.said[Int(floor)], floor == opener(index))} {deed(jolt, floor)}"
    }))
  }

  if not meeting.debate().is_empty() {
    text.add(row("now", "", floor => {
      speech = meeting.debate().first_where(speech => speech.floor == floor) else return ""
      word(speech.said, floor == opener(meeting.jolts.size))
    }))
  }

  text.add(row("Tiles", "", floor => " {meeting.tiles[Int(floor)]}"))
  for ruling in meeting.rulings {
    text.add("Jolt {ruling.jolt_index + 1}: {replies.ruling_line(ruling)}\n")
  }

  text + key
}
