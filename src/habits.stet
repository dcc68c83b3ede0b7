// How the other four floors play. Chance helps them choose what to say, but their leans follow
// from the public record alone.
import random
import ./floors { Announcement, Bid, Floor, Leans, Side, by_floor }
import ./meeting { Meeting }
import ./stakes

pub const confident_bid = 4

pub fn sounds_confident(said: Announcement) -> Bool { said.bid >= confident_bid }

pub fn ground_has_just_lost(meeting: Meeting) -> Bool {
  meeting.jolts.last() is some(jolt) and jolt.outcome(:ground) is :lost
}

// The top floor remembers this from one jolt to the next. It never sounds confident itself.
pub fn last_confident_side(meeting: Meeting) -> Side? {
  speech = try meeting.speeches.last_where(speech => sounds_confident(speech.said))
  speech.said.side
}

// Returns the side that fewer floors have named for the coming jolt, or none if it's a tie.
fn quieter_side(meeting: Meeting) -> Side? {
  lefts = meeting.debate().count(speech => speech.said.side is :left)
  rights = meeting.debate().size - lefts
  if lefts < rights { :left } else if rights < lefts { :right } else { none }
}

// Says that if anyone has bid 4 or 5, the last to do so named this side.
spec fn follows_confidence(meeting: Meeting, side: Side) -> Bool {
  every at, speech in meeting.speeches {
    if speech.said.bid >= 4 and meeting.speeches[at + 1..].all(later => later.said.bid < 4) {
      side == speech.said.side
    }
  }
}

// Returns none for the player, who has to be asked.
pub fn announcement(meeting: Meeting, floor: Floor, edit rng: random.Rng) -> Announcement? {
  claim (result is none) == (floor is :third)

  // The fourth floor never names the side that most have named so far.
  claim if floor is :fourth and result is some(said) {
    meeting.debate().count(speech => speech.said.side == said.side)
      <= meeting.debate().count(speech => speech.said.side != said.side)
  }

  // The top floor repeats the last confident word, and never sounds confident itself.
  claim if floor is :top and result is some(said) {
    follows_confidence(meeting, said.side) and said.bid < 4
  }

  whim: Side = if rng.below(2) == 0 { :left } else { :right }
  (side, lowest, highest) = match floor {
    :ground => (whim, 1, 4)
    :second => (whim, 2, 5)
    :third => return none
    :fourth => (quieter_side(meeting) else whim, 1, 4)
    :top => (last_confident_side(meeting) else whim, 1, confident_bid - 1)
  }

  Announcement { side, bid: Bid(rng.between(lowest, highest)) }
}

// Returns how all five lean, once everyone has spoken.
pub fn leans(meeting: Meeting, yours: Side) -> Leans {
  require meeting.all_have_spoken()
  spec words = meeting.announcements()
  claim result[2] == yours

  // The ground floor lies when the last jolt cost it tiles, and only then.
  claim (result[0] != words[0].side)
    == (meeting.jolts.last() is some(jolt) and jolt.gain(:ground) < 0)

  // The second floor lies when it bids 4 or 5, and only then.
  claim (result[1] != words[1].side) == (words[1].bid >= 4)

  // The fourth floor takes everyone at their word, and avoids the crowd.
  claim meeting.debate().count(speech => speech.said.side == result[3]) <= 2

  // The top floor follows the last bid of 4 or 5, even if that came after its own turn.
  claim follows_confidence(meeting, result[4])
  claim if meeting.speeches.all(speech => speech.said.bid < 4) { result[4] == words[4].side }

  prove every jolt: stakes.Jolt { (jolt.outcome(:ground) is :lost) == (jolt.gain(:ground) < 0) }

  said = meeting.announcements()
  by_floor(floor => {
    own = said[Int(floor)]
    match floor {
      :ground => if ground_has_just_lost(meeting) { own.side.opposite() } else { own.side }
      :second => if sounds_confident(own) { own.side.opposite() } else { own.side }
      :third => yours
      :fourth => quieter_side(meeting) else panic("five announcements can't tie")
      :top => last_confident_side(meeting) else own.side
    }
  })
}

pub proof fn nobody_peeks(meeting: Meeting, floor: Floor) {
  require meeting.all_have_spoken() and floor != :third

  claim leans(meeting, :left)[Int(floor)] == leans(meeting, :right)[Int(floor)]
}
