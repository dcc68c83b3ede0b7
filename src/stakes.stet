// Who pays whom after a jolt.
import ./floors { Announcements, Floor, Leans, count_leaning, max_bid }

// A loser pays its bid, and one more tile to each of at most two honest winners.
pub const max_loss = max_bid + 2

// All that was said and done in one jolt.
pub data Jolt { said: Announcements, leans: Leans }

pub type Outcome = won | lost | unopposed

pub fn Jolt.outcome(self, floor: Floor) -> Outcome {
  match count_leaning(@leans, @leans[Int(floor)]) {
    1 | 2 => :won
    3 | 4 => :lost
    else => :unopposed
  }
}

pub fn Jolt.told_truth(self, floor: Floor) -> Bool { @said[Int(floor)].side == @leans[Int(floor)] }

pub fn Jolt.bid(self, floor: Floor) -> Int { @said[Int(floor)].bid }

// Returns the total of the losers' bids.
pub fn Jolt.pot(self) -> Int {
  Floor.all.sum(floor => if @outcome(floor) is :lost { @bid(floor) } else { 0 })
}

// Two winners split the pot in proportion to their bids. The smaller share is rounded down, but
// never to nothing. Between equal bids, an odd tile falls to the lower floor.
fn Jolt.share(self, winner: Floor) -> Int {
  other =
    Floor.all.first_where(floor => floor != winner and @outcome(floor) is :won) else return @pot()
  mine = @bid(winner)
  theirs = @bid(other)
  smaller_share = max(1, @pot() * min(mine, theirs) / (mine + theirs))
  is_senior = mine > theirs or (mine == theirs and Int(winner) < Int(other))
  if is_senior { @pot() - smaller_share } else { smaller_share }
}

fn Jolt.is_honest_winner(self, floor: Floor) -> Bool {
  @outcome(floor) is :won and @told_truth(floor)
}

// Returns the extra that a floor earns by winning after telling the truth: a tile from each loser.
pub fn Jolt.honesty_bonus(self, floor: Floor) -> Int {
  if not @is_honest_winner(floor) { return 0 }
  Floor.all.count(other => @outcome(other) is :lost)
}

// Returns the tiles that a floor gains, which are negative for a loss.
pub fn Jolt.gain(self, floor: Floor) -> Int {
  match @outcome(floor) {
    :won => @share(floor) + @honesty_bonus(floor)
    :lost => -@bid(floor) - Floor.all.count(other => @is_honest_winner(other))
    :unopposed => 0
  }
}

pub spec fn total_gain(jolt: Jolt) -> Int {
  jolt.gain(:ground) + jolt.gain(:second) + jolt.gain(:third) + jolt.gain(:fourth) + jolt.gain(:top)
}

spec fn take_from_pot(jolt: Jolt, floor: Floor) -> Int {
  if jolt.outcome(floor) is :won { jolt.share(floor) } else { 0 }
}

spec fn split_is_exact(jolt: Jolt, a: Floor, b: Floor) -> Bool {
  if a != b and jolt.outcome(a) is :won and jolt.outcome(b) is :won {
    jolt.share(a) + jolt.share(b) == jolt.pot()
  } else {
    true
  }
}

proof fn two_winners_empty_the_pot(jolt: Jolt, a: Floor, b: Floor) {
  claim split_is_exact(jolt, a, b) by { cases a, b }
}

proof fn winners_empty_the_pot(jolt: Jolt) {
  claim take_from_pot(jolt, :ground)
      + take_from_pot(jolt, :second)
      + take_from_pot(jolt, :third)
      + take_from_pot(jolt, :fourth)
      + take_from_pot(jolt, :top)
    == jolt.pot()
  prove every a: Floor, b: Floor { split_is_exact(jolt, a, b) } by {
    two_winners_empty_the_pot(jolt, a, b)
  }
}

pub proof fn tiles_only_change_hands(jolt: Jolt) {
  claim total_gain(jolt) == 0

  winners_empty_the_pot(jolt)
}

// This counts the leans itself, so that it doesn't rely on `outcome`. A floor with one or two leans
// against it is a loser, which `a_loser_pays_exactly` covers.
pub proof fn the_crowd_pays(jolt: Jolt, floor: Floor) {
  spec against = jolt.leans.count(lean => lean != jolt.leans[Int(floor)])
  claim if against >= 3 { jolt.gain(floor) > 0 }
  claim if against == 0 { jolt.gain(floor) == 0 }
}

// These say the rules again for the claims below. They share no helper with the code, so that one
// slip can't change both.
spec fn swung_against(jolt: Jolt, floor: Floor) -> Bool {
  jolt.leans.count(lean => lean != jolt.leans[Int(floor)]) >= 3
}

spec fn kept_word(jolt: Jolt, floor: Floor) -> Bool {
  jolt.said[Int(floor)].side == jolt.leans[Int(floor)]
}

spec fn bids_against(jolt: Jolt, floor: Floor) -> Int {
  Floor.all.sum(other => {
    if jolt.leans[Int(other)] != jolt.leans[Int(floor)] { jolt.said[Int(other)].bid } else { 0 }
  })
}

// Returns a winner's gain, less the tile from each loser that it's owed for telling the truth.
spec fn gain_from_bids(jolt: Jolt, winner: Floor) -> Int {
  losers = jolt.leans.count(lean => lean != jolt.leans[Int(winner)])
  jolt.gain(winner) - if kept_word(jolt, winner) { losers } else { 0 }
}

pub proof fn a_loser_pays_exactly(jolt: Jolt, loser: Floor) {
  require 1 <= jolt.leans.count(lean => lean != jolt.leans[Int(loser)]) <= 2

  spec honest_winners =
    Floor.all.count(floor => swung_against(jolt, floor) and kept_word(jolt, floor))

  claim jolt.gain(loser) == -jolt.said[Int(loser)].bid - honest_winners
}

pub proof fn a_lone_winner_takes_every_bid(jolt: Jolt, winner: Floor) {
  require jolt.leans.count(lean => lean != jolt.leans[Int(winner)]) == 4

  claim gain_from_bids(jolt, winner) == bids_against(jolt, winner)
}

// The senior winner has the larger bid, or else is the lower floor.
pub proof fn two_winners_split_by_their_bids(jolt: Jolt, senior: Floor, junior: Floor) {
  spec high = jolt.said[Int(senior)].bid
  spec low = jolt.said[Int(junior)].bid
  spec pot = bids_against(jolt, senior)

  require swung_against(jolt, senior) and swung_against(jolt, junior)
  require high > low or (high == low and Int(senior) < Int(junior))

  claim gain_from_bids(jolt, junior) == max(1, pot * low / (high + low))
  claim gain_from_bids(jolt, senior) == pot - gain_from_bids(jolt, junior)

  prove jolt.pot() == pot
  prove gain_from_bids(jolt, junior) == jolt.share(junior)
  prove gain_from_bids(jolt, senior) == jolt.share(senior)
  prove jolt.share(junior) == max(1, jolt.pot() * low / (high + low)) by { cases senior, junior }
  two_winners_empty_the_pot(jolt, senior, junior)
}

// However the pot is rounded, no winner is cheated of a whole tile, or gets less for risking more.
pub proof fn the_split_is_fair(jolt: Jolt, winner: Floor, other: Floor) {
  require winner != other and swung_against(jolt, winner) and swung_against(jolt, other)

  spec mine = jolt.said[Int(winner)].bid
  spec theirs = jolt.said[Int(other)].bid

  claim (gain_from_bids(jolt, winner) + 1) * (mine + theirs) > bids_against(jolt, winner) * mine
  claim if mine > theirs { gain_from_bids(jolt, winner) >= gain_from_bids(jolt, other) }

  prove bids_against(jolt, winner) == bids_against(jolt, other)
  prove 3 <= bids_against(jolt, winner) <= 15
  if mine > theirs or (mine == theirs and Int(winner) < Int(other)) {
    two_winners_split_by_their_bids(jolt, winner, other)
  } else {
    two_winners_split_by_their_bids(jolt, other, winner)
  }
}

// With the same bids and leans, a winner who told the truth gets more than one who lied.
pub proof fn honesty_pays(honest: Jolt, lying: Jolt, floor: Floor) {
  require honest.leans == lying.leans
  require every at in 0..5 { honest.said[at].bid == lying.said[at].bid }
  require honest.said[Int(floor)].side == honest.leans[Int(floor)]
  require lying.said[Int(floor)].side != lying.leans[Int(floor)]

  claim if lying.gain(floor) > 0 { honest.gain(floor) >= lying.gain(floor) + 3 }
}
