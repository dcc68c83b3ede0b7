// The two questions that the player is asked, and the replies to mistakes and accusations.
import ./floors { Floor, Side }
import ./meeting { Answer, Meeting, Ruling, fine, jolt_count }
import ./rebuilt { Accusation }

// The first question, and the mistakes that can be made at it.
pub const announcement_question = "Your announcement? (left or right, and 1 to 5 tiles)"
pub const not_an_announcement = "The pillar cannot minute that. Try \"left 2\", or \"help\"."

pub const bad_bid =
  "The standing orders allow only a side and a number from 1 to 5, as in \"left 2\"."

pub fn missing_bid(side: Side) -> Text { "An opinion needs tiles behind it, as in \"{side} 2\"." }

// The second question, and the mistakes that can be made at it.
pub const lean_question = "Which way do you really lean? (left or right)"
pub const not_a_lean = "Upright is not on the agenda. Try \"left\", \"right\" or \"help\"."
pub const late_bid = "Bidding has closed. Just a side, please."

// The rest can come at either question.
pub const silence = "There is a long silence. The pillar writes nothing down."

pub const bad_accusation =
  "Accuse the second or the fourth of a listed habit, as in \"accuse second wary\"."

pub fn ruling_line(ruling: Ruling) -> Text {
  Accusation { suspect, habit } = ruling.accusation
  tiles = ruling.payment().with_noun("tile", "tiles")
  if ruling.is_upheld {
    "Upheld. The {suspect} floor is {habit}, and pays you {tiles}."
  } else {
    "Dismissed. The {suspect} floor is not {habit}, and you pay it {tiles}."
  }
}

// Refuses an accusation that would have been heard if the player had `needed` tiles.
pub fn want_of_tiles(meeting: Meeting, needed: Int) -> Text {
  is_last_jolt = meeting.jolts.size == jolt_count - 1
  advice = if is_last_jolt { "" } else { " Fewer will do after this jolt." }
  """
    You cannot spare {fine} tiles for a fine, with the earthquake still to pay for.
    You have {meeting.tiles[Int(Floor.third)]} tiles, and would need {needed}.{advice}
    """
}

pub fn to_accusation(meeting: Meeting, accusation: Accusation, answer: Answer) -> Text {
  Accusation { suspect, habit } = accusation
  match answer {
    :ruled(ruling) => ruling_line(ruling)
    :already_found_out => "The {suspect} floor has been found out, and that is enough."
    :already_dismissed => "It is already minuted that the {suspect} floor is not {habit}."
    :cannot_spare_fine(needed) => want_of_tiles(meeting, needed)
  }
}
