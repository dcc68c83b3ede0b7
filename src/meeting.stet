// The state of a game. All of it is public knowledge: a lean only gets here once it has happened.
import ./floors { Announcement, Announcements, Floor, Leans, by_floor, max_bid }
import ./rebuilt { Accusation, Suspect }
import ./stakes { Jolt, max_loss }

pub const jolt_count = 12
pub const starting_tiles = 100
pub const fine = 8  // For an accusation that's dismissed.

pub data Speech { floor: Floor, said: Announcement }

// Jolts count from 0 here.
pub type JoltIndex = Int where 0 <= it < jolt_count

pub data Ruling { accusation: Accusation, is_upheld: Bool, jolt_index: JoltIndex }

// Returns the number of tiles that change hands.
pub fn Ruling.payment(self) -> Int {
  if @is_upheld { jolt_count - @jolt_index } else { fine }
}

// Returns the tiles that a floor gains, which are negative for a loss.
fn Ruling.gain(self, floor: Floor) -> Int {
  yours = if @is_upheld { @payment() } else { -@payment() }
  if floor is :third { yours } else if floor == @accusation.suspect.floor { -yours } else { 0 }
}

// An accusation gets a ruling, or is refused for one of three reasons.
pub type Answer =
  | ruled(Ruling)
  | already_found_out
  | already_dismissed
  | cannot_spare_fine(needed: Int)  // The fewest tiles with which it would have been heard.

fn is_found_out(rulings: [Ruling], suspect: Suspect) -> Bool {
  rulings.any(ruling => ruling.is_upheld and ruling.accusation.suspect == suspect)
}

pub type Meeting {
  pub readonly is_rebuilt: Bool,
  pub readonly tiles: [Int; 5] = [starting_tiles; 5],
  pub readonly speeches: List<Speech> = [],  // Every announcement so far, in order.
  pub readonly jolts: List<Jolt> = [],
  pub readonly rulings: List<Ruling> = [],
}
  // The total never changes.
  claim @tiles.sum() == 5 * starting_tiles
  // Every floor can afford to lose every jolt that's left, and to be found out, so nobody ever runs
  // short. See the reserve against debt, below.
  claim every floor: Floor {
    @tiles[Int(floor)] >= at_risk(@speeches, @jolts.size, @rulings, floor)
  }
  // This follows from the claim above. It stays because the prover needs it in this form, to show
  // that `ending.standings` is given no negative count.
  claim every floor: Floor { @tiles[Int(floor)] >= 0 }
  // You've lost at most 7 tiles for each jolt, and 8 for each dismissal.
  claim @tiles[2] >= 100 - 7 * @jolts.size - 8 * @rulings.count(ruling => not ruling.is_upheld)
  claim @jolts.size <= jolt_count
  claim 5 * @jolts.size <= @speeches.size <= 5 * @jolts.size + 5
  // A floor's tiles are accounted for by its own gains and losses.
  claim every floor: Floor {
    @tiles[Int(floor)]
      == starting_tiles
        + @jolts.sum(jolt => jolt.gain(floor))
        + @rulings.sum(ruling => ruling.gain(floor))
  }
  // Only a rebuilt floor is ever ruled on.
  claim @is_rebuilt or @rulings.is_empty()
  // A floor pays for being found out once at most.
  claim every suspect: Suspect {
    @rulings.count(ruling => ruling.is_upheld and ruling.accusation.suspect == suspect) <= 1
  }
  // You never pay twice for accusing the same floor of the same habit.
  claim every accusation: Accusation {
    @rulings.count(ruling => ruling.accusation == accusation) <= 1
  }
  // Turns go up the building and round, and each jolt's begin a floor higher.
  claim every at, speech in @speeches { Int(speech.floor) == (at / 5 + at) % 5 }
  // A jolt is settled on the words that each floor spoke in its debate.
  claim every at in 0..5 * @jolts.size {
    @jolts[at / 5].said[Int(@speeches[at].floor)] == @speeches[at].said
  }

pub fn Meeting.new(is_rebuilt: Bool = false) -> Meeting {
  claim result.speeches.is_empty() and result.tiles == [100; 5]

  Meeting { is_rebuilt }
}

// The first word moves up a floor with each jolt. Jolts count from 0 here.
pub fn opener(jolt_index: Size) -> Floor { Floor.all[jolt_index % 5] }

pub fn Meeting.is_over(self) -> Bool { @jolts.size == jolt_count }

pub fn Meeting.all_have_spoken(self) -> Bool { @speeches.size == 5 * @jolts.size + 5 }

// Turns go up the building from the opener, and round to the ground. Returns none when it's time to
// lean.
pub fn Meeting.next_speaker(self) -> Floor? {
  if @all_have_spoken() { return none }
  Floor.all[(Int(opener(@jolts.size)) + @speeches.size) % 5]
}

// Returns the speeches about the coming jolt.
pub fn Meeting.debate(self) -> [Speech] {
  claim @speeches == @speeches[..5 * @jolts.size] + result

  @speeches[5 * @jolts.size..]
}

// Records the next speaker's announcement.
pub fn Meeting.hear(edit self, said: Announcement) {
  require not @is_over() and not @all_have_spoken()
  claim @tiles == old @tiles and @jolts == old @jolts and @rulings == old @rulings
  claim (old self).next_speaker() is some(speaker)
    and @speeches == old @speeches + [Speech { floor: speaker, said }]

  floor = @next_speaker() else panic("everyone has already spoken")
  @speeches.push(Speech { floor, said })
}

// Returns a floor's position in the coming jolt's debate. That's how far it is above the opener,
// going round from the top to the ground.
fn Meeting.turn_of(self, floor: Floor) -> Int { (Int(floor) + 5 - Int(opener(@jolts.size))) % 5 }

// Returns what each floor said about the coming jolt.
pub fn Meeting.announcements(self) -> Announcements {
  require @all_have_spoken()
  claim every speech in @debate() { result[Int(speech.floor)] == speech.said }
  claim every floor: Floor { @debate().has(Speech { floor, said: result[Int(floor)] }) }

  prove every floor: Floor { @debate()[@turn_of(floor)].floor == floor }

  by_floor(floor => @debate()[@turn_of(floor)].said)
}

// Records the jolt, and moves the tiles.
pub fn Meeting.shake(edit self, leans: Leans) -> Jolt {
  require @all_have_spoken() and not @is_over()
  claim result == Jolt { said: (old self).announcements(), leans }
  claim @jolts == old @jolts + [result] and @speeches == old @speeches and @rulings == old @rulings
  claim every floor: Floor {
    @tiles[Int(floor)] == old @tiles[Int(floor)] + result.gain(floor)
  }

  jolt = Jolt { said: @announcements(), leans }
  proof stakes.tiles_only_change_hands(jolt)
  prove every floor: Floor { jolt.gain(floor) >= -jolt.said[Int(floor)].bid - 2 } by {
    if jolt.outcome(floor) is :lost {
      stakes.a_loser_pays_exactly(jolt, floor)
    } else {
      stakes.the_crowd_pays(jolt, floor)
    }
  }

  // `at_risk` looked at your speech, and no other floor's.
  prove @speeches[your_turn(@jolts.size)].floor == :third

  // So the bid that you can lose is the one that it kept tiles back for.
  prove jolt.said[2] == @speeches[your_turn(@jolts.size)].said

  @tiles = by_floor(floor => @tiles[Int(floor)] + jolt.gain(floor))
  prove @tiles.sum() == (old @tiles).sum() + stakes.total_gain(jolt)
  @jolts.push(jolt)
  jolt
}

// The reserve against debt. Each floor always holds what it could still be made to pay, so the
// player may only risk a fine out of what's left over. `tiles_to_be_heard` works that out for the
// game, and `rule_on` claims that it agrees with the spec functions here. They have their own
// figures, and not the game's constants, so that one slip can't change both.

// Returns the position of the player's speech about this jolt, among all of the meeting's speeches.
spec fn your_turn(jolt_index: Int) -> Int {
  your_height = 2
  opener_height = jolt_index % 5
  speakers_before_you = (your_height + 5 - opener_height) % 5
  5 * jolt_index + speakers_before_you
}

// A loser pays its bid, and one more tile to each of at most two honest winners.
spec fn worst_loss(bid: Int) -> Int { bid + 2 }

// Returns the most that a floor could still be made to pay, once this many jolts are settled. Fines
// aren't counted, since an accusation is only heard if its fine can be spared.
spec fn at_risk(speeches: [Speech], settled: Int, rulings: [Ruling], floor: Floor) -> Int {
  all_jolts = 12
  largest_award = all_jolts  // A floor that's found out at once pays a tile for every jolt.
  per_jolt = worst_loss(bid: 5)
  unsettled = all_jolts - settled
  in_jolts = per_jolt * unsettled
  match floor {
    :ground | :top => in_jolts
    :second => in_jolts + if is_found_out(rulings, :second) { 0 } else { largest_award }
    :fourth => in_jolts + if is_found_out(rulings, :fourth) { 0 } else { largest_award }
    :third => {
      // Once you've bid on the coming jolt, that bid limits what it can cost.
      yours = speeches.get(your_turn(settled)) else return in_jolts
      worst_loss(yours.said.bid) + per_jolt * (unsettled - 1)
    }
  }
}

// Says that a fine at this question could leave the player in debt, if they held this many tiles.
spec fn could_run_short(meeting: Meeting, held: Int) -> Bool {
  after_fine = held - 8
  after_fine < at_risk(meeting.speeches, meeting.jolts.size, meeting.rulings, :third)
}

// Returns the tiles that would pay a fine, and all that the unsettled jolts could cost the player.
// The coming one costs less if they've already made a low bid on it.
fn Meeting.tiles_to_be_heard(self) -> Int {
  bid = @debate().first_where(speech => speech.floor is :third)?.said.bid else max_bid
  fine + max_loss * (jolt_count - @jolts.size) - (max_bid - bid)
}

// Records the ruling and moves the tiles, unless the accusation is refused.
pub fn Meeting.rule_on(edit self, accusation: Accusation, is_upheld: Bool) -> Answer {
  require @is_rebuilt and not @is_over()
  spec accused = if accusation.suspect is :second { 1 } else { 3 }
  spec award = if is_upheld { 12 - (old @jolts).size } else { -8 }
  claim @jolts == old @jolts and @speeches == old @speeches
  claim if result is not :ruled(_) { identical(self, old self) }
  claim if result is :ruled(made) {
    made.accusation == accusation
      and made.is_upheld == is_upheld
      and made.jolt_index == @jolts.size
      and made.payment() == award.abs()
      and @rulings == old @rulings + [made]
      and @tiles[2] == old @tiles[2] + award
      and @tiles[accused] == old @tiles[accused] - award
      and every at in 0..5 { at == 2 or at == accused or @tiles[at] == (old @tiles)[at] }
  }

  // The first reason to refuse is the one that's given. None depends on whether you're right.
  spec was_found_out = (old @rulings).any(
    earlier => earlier.is_upheld and earlier.accusation.suspect == accusation.suspect
  )
  spec was_dismissed =
    (old @rulings).any(earlier => not earlier.is_upheld and earlier.accusation == accusation)
  claim if was_found_out {
    result is :already_found_out
  } else if was_dismissed {
    result is :already_dismissed
  } else if could_run_short(old self, old @tiles[2]) {
    result is :cannot_spare_fine(_)
  } else {
    result is :ruled(_)
  }

  // With the tiles that a refusal asks for you'd be heard, and with one fewer you wouldn't. The
  // meeting's first two fines can always be spared.
  claim if result is :cannot_spare_fine(enough) {
    not could_run_short(old self, enough)
      and could_run_short(old self, enough - 1)
      and (old @rulings).count(earlier => not earlier.is_upheld) >= 2
  }

  if is_found_out(@rulings, accusation.suspect) { return :already_found_out }
  if @rulings.any(earlier => earlier.accusation == accusation) { return :already_dismissed }

  needed = @tiles_to_be_heard()
  if @tiles[Int(Floor.third)] < needed { return :cannot_spare_fine(needed) }

  ruling = Ruling { accusation, is_upheld, jolt_index: JoltIndex(@jolts.size) }
  @tiles = by_floor(floor => @tiles[Int(floor)] + ruling.gain(floor))
  @rulings.push(ruling)
  :ruled(ruling)
}
