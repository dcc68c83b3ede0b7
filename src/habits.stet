// How the other four floors play. Chance helps them choose what to say, but their leans follow
// from the public record alone.
import random
import ./floors { Announcement, Announcements, Bid, Floor, Leans, Side, by_floor }
import ./meeting { Meeting }
import ./rebuilt { Habit, Pair, Suspect }
import ./stakes
import ./sway

pub const confident_bid = 4

pub fn sounds_confident(said: Announcement) -> Bool { said.bid >= confident_bid }

pub fn ground_has_just_lost(meeting: Meeting) -> Bool {
  meeting.jolts.last() is some(jolt) and jolt.outcome(:ground) is :lost
}

// The top floor remembers this from one jolt to the next. It never sounds confident itself.
pub fn last_confident_side(meeting: Meeting) -> Side? {
  speech = try meeting.speeches.last_where(speech => sounds_confident(speech.said))
  speech.said.side
}

// Returns the side that fewer floors have named for the coming jolt, or none if it's a tie.
fn quieter_side(meeting: Meeting) -> Side? {
  lefts = meeting.debate().count(speech => speech.said.side is :left)
  rights = meeting.debate().size - lefts
  if lefts < rights { :left } else if rights < lefts { :right } else { none }
}

// Says that if anyone has bid 4 or 5, the last to do so named this side.
spec fn follows_confidence(meeting: Meeting, side: Side) -> Bool {
  every at, speech in meeting.speeches {
    if speech.said.bid >= 4 and meeting.speeches[at + 1..].all(later => later.said.bid < 4) {
      side == speech.said.side
    }
  }
}

// Returns none for the player, who has to be asked.
pub fn announcement(meeting: Meeting, floor: Floor, edit rng: random.Rng) -> Announcement? {
  claim (result is none) == (floor is :third)

  // The fourth floor never names the side that most have named so far.
  claim if floor is :fourth and result is some(said) {
    meeting.debate().count(speech => speech.said.side == said.side)
      <= meeting.debate().count(speech => speech.said.side != said.side)
  }

  // The top floor repeats the last confident word, and never sounds confident itself.
  claim if floor is :top and result is some(said) {
    follows_confidence(meeting, said.side) and said.bid < 4
  }

  whim: Side = if rng.below(2) == 0 { :left } else { :right }
  (side, lowest, highest) = match floor {
    :ground => (whim, 1, 4)
    :second => (whim, 2, 5)
    :third => return none
    :fourth => (quieter_side(meeting) else whim, 1, 4)
    :top => (last_confident_side(meeting) else whim, 1, confident_bid - 1)
  }

  Announcement { side, bid: Bid(rng.between(lowest, highest)) }
}

fn lean_of(said: Announcement, is_lie: Bool) -> Side {
  if is_lie { said.side.opposite() } else { said.side }
}

// Returns the way that the second or the fourth floor leans, if it has this habit.
fn lean_by(meeting: Meeting, suspect: Suspect, habit: Habit) -> Side {
  require meeting.all_have_spoken()

  said = meeting.announcements()
  own = said[Int(suspect.floor)]
  yours = said[Int(Floor.third)]
  match habit {
    :loud => lean_of(own, is_lie: sounds_confident(own))
    :counting => quieter_side(meeting) else panic("five announcements can't tie")
    :contrary => said[Int(suspect.below)].side.opposite()
    :nervous => {
      last = meeting.jolts.last() else return own.side
      sway.sway_of(last.leans).toward.opposite()
    }
    :wary => {
      has_just_lied = meeting.jolts.last() is some(jolt) and not jolt.told_truth(:third)
      lean_of(yours, is_lie: has_just_lied).opposite()
    }
    :clinging => {
      lies = meeting.jolts.count(jolt => not jolt.told_truth(:third))
      lean_of(yours, is_lie: lies > meeting.jolts.size / 2)
    }
  }
}

spec fn you_lied(jolt: stakes.Jolt) -> Bool { jolt.leans[2] != jolt.said[2].side }

// Says that this lean is the one that the habit calls for, from the floor at this height. It shares
// no helper with `lean_by`, so that one slip can't change both.
spec fn keeps_habit(
  meeting: Meeting,
  words: Announcements,
  at: Int,
  habit: Habit,
  lean: Side,
) -> Bool {
  if at is not 1 | 3 { return false }
  match habit {
    :loud => (lean != words[at].side) == (words[at].bid >= 4)
    :counting => meeting.debate().count(speech => speech.said.side == lean) <= 2
    :contrary => lean != words[at - 1].side
    :nervous => match meeting.jolts.last() {
      some(jolt) => jolt.leans.count(earlier => earlier == lean) <= 2
      none => lean == words[at].side
    }
    :wary => (lean == words[2].side) == (meeting.jolts.last() is some(jolt) and you_lied(jolt))
    :clinging => (lean != words[2].side)
      == (2 * meeting.jolts.count(jolt => you_lied(jolt)) > meeting.jolts.size)
  }
}

// Returns how all five lean, once everyone has spoken.
pub fn leans(meeting: Meeting, pair: Pair, yours: Side) -> Leans {
  require meeting.all_have_spoken()
  spec words = meeting.announcements()
  claim result[2] == yours

  // The ground floor lies when the last jolt cost it tiles, and only then.
  claim (result[0] != words[0].side)
    == (meeting.jolts.last() is some(jolt) and jolt.gain(:ground) < 0)

  claim keeps_habit(meeting, words, 1, pair.second, result[1])
  claim keeps_habit(meeting, words, 3, pair.fourth, result[3])

  // In an ordinary meeting, the second floor lies when it bids 4 or 5, and only then. The fourth
  // takes everyone at their word, and avoids the crowd.
  claim if pair == rebuilt.original {
    (result[1] != words[1].side) == (words[1].bid >= 4)
      and meeting.debate().count(speech => speech.said.side == result[3]) <= 2
  }

  // The top floor follows the last bid of 4 or 5, even if that came after its own turn.
  claim follows_confidence(meeting, result[4])
  claim if meeting.speeches.all(speech => speech.said.bid < 4) { result[4] == words[4].side }

  prove every jolt: stakes.Jolt { (jolt.outcome(:ground) is :lost) == (jolt.gain(:ground) < 0) }

  said = meeting.announcements()
  by_floor(floor => {
    own = said[Int(floor)]
    match floor {
      :ground => lean_of(own, is_lie: ground_has_just_lost(meeting))
      :second => lean_by(meeting, :second, pair.habit_of(:second))
      :third => yours
      :fourth => lean_by(meeting, :fourth, pair.habit_of(:fourth))
      :top => last_confident_side(meeting) else own.side
    }
  })
}

pub proof fn nobody_peeks(meeting: Meeting, pair: Pair, floor: Floor) {
  require meeting.all_have_spoken() and floor != :third

  claim leans(meeting, pair, :left)[Int(floor)] == leans(meeting, pair, :right)[Int(floor)]
}

// An accusation changes only the tiles and the rulings, and no lean depends on those.
pub proof fn no_ruling_changes_a_lean(one: Meeting, other: Meeting, pair: Pair, yours: Side) {
  require one.all_have_spoken() and one.speeches == other.speeches and one.jolts == other.jolts

  claim leans(one, pair, yours) == leans(other, pair, yours)
}
