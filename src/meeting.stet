// The state of a game. All of it is public knowledge: a lean only gets here once it has happened.
import ./floors { Announcement, Announcements, Floor, Leans, by_floor }
import ./rebuilt { Accusation, Suspect }
import ./stakes { Jolt, max_loss }

pub const jolt_count = 12
pub const starting_tiles = 100
pub const fine = 8  // For an accusation that's dismissed.

pub data Speech { floor: Floor, said: Announcement }

// Jolts count from 0 here.
pub type JoltIndex = Int where 0 <= it < jolt_count

pub data Ruling { accusation: Accusation, is_upheld: Bool, jolt_index: JoltIndex }

// Returns the number of tiles that change hands.
pub fn Ruling.payment(self) -> Int {
  if @is_upheld { jolt_count - @jolt_index } else { fine }
}

// Returns the tiles that a floor gains, which are negative for a loss.
fn Ruling.gain(self, floor: Floor) -> Int {
  yours = if @is_upheld { @payment() } else { -@payment() }
  if floor is :third { yours } else if floor == @accusation.suspect.floor { -yours } else { 0 }
}

// Returns the most that an accusation of this suspect could still cost a floor.
spec fn at_risk(rulings: [Ruling], suspect: Suspect, floor: Floor) -> Int {
  if rulings.any(ruling => ruling.accusation.suspect == suspect) { return 0 }
  if floor is :third { fine } else if floor == suspect.floor { jolt_count } else { 0 }
}

pub type Meeting {
  pub readonly is_rebuilt: Bool,
  pub readonly tiles: [Int; 5] = [starting_tiles; 5],
  pub readonly speeches: List<Speech> = [],  // Every announcement so far, in order.
  pub readonly jolts: List<Jolt> = [],
  pub readonly rulings: List<Ruling> = [],
}
  // The total never changes.
  claim @tiles.sum() == 5 * starting_tiles
  // Every floor can afford to lose every jolt and ruling that's left, so nobody ever runs short.
  // The player has nothing to spare: twelve losses of 7 and two fines of 8 come to 100.
  claim every floor: Floor {
    @tiles[Int(floor)]
      >= max_loss * (jolt_count - @jolts.size)
        + at_risk(@rulings, :second, floor)
        + at_risk(@rulings, :fourth, floor)
  }
  claim @jolts.size <= jolt_count
  claim 5 * @jolts.size <= @speeches.size <= 5 * @jolts.size + 5
  // A floor's tiles are accounted for by its own gains and losses.
  claim every floor: Floor {
    @tiles[Int(floor)]
      == starting_tiles
        + @jolts.sum(jolt => jolt.gain(floor))
        + @rulings.sum(ruling => ruling.gain(floor))
  }
  // Only a rebuilt floor is ever ruled on, and only once.
  claim @is_rebuilt or @rulings.is_empty()
  claim every suspect: Suspect {
    @rulings.count(ruling => ruling.accusation.suspect == suspect) <= 1
  }
  // Turns go up the building and round, and each jolt's begin a floor higher.
  claim every at, speech in @speeches { Int(speech.floor) == (at / 5 + at) % 5 }
  // A jolt is settled on the words that each floor spoke in its debate.
  claim every at in 0..5 * @jolts.size {
    @jolts[at / 5].said[Int(@speeches[at].floor)] == @speeches[at].said
  }

pub fn Meeting.new(is_rebuilt: Bool = false) -> Meeting {
  claim result.speeches.is_empty() and result.tiles == [100; 5]

  Meeting { is_rebuilt }
}

// The first word moves up a floor with each jolt. Jolts count from 0 here.
pub fn opener(jolt_index: Size) -> Floor { Floor.all[jolt_index % 5] }

pub fn Meeting.is_over(self) -> Bool { @jolts.size == jolt_count }

pub fn Meeting.all_have_spoken(self) -> Bool { @speeches.size == 5 * @jolts.size + 5 }

// Turns go up the building from the opener, and round to the ground. Returns none when it's time to
// lean.
pub fn Meeting.next_speaker(self) -> Floor? {
  if @all_have_spoken() { return none }
  Floor.all[(Int(opener(@jolts.size)) + @speeches.size) % 5]
}

// Returns the speeches about the coming jolt.
pub fn Meeting.debate(self) -> [Speech] {
  claim @speeches == @speeches[..5 * @jolts.size] + result

  @speeches[5 * @jolts.size..]
}

// Records the next speaker's announcement.
pub fn Meeting.hear(edit self, said: Announcement) {
  require not @is_over() and not @all_have_spoken()
  claim @tiles == old @tiles and @jolts == old @jolts and @rulings == old @rulings
  claim (old self).next_speaker() is some(speaker)
    and @speeches == old @speeches + [Speech { floor: speaker, said }]

  floor = @next_speaker() else panic("everyone has already spoken")
  @speeches.push(Speech { floor, said })
}

// Returns what each floor said about the coming jolt.
pub fn Meeting.announcements(self) -> Announcements {
  require @all_have_spoken()
  claim every speech in @debate() { result[Int(speech.floor)] == speech.said }
  claim every floor: Floor { @debate().has(Speech { floor, said: result[Int(floor)] }) }

  first = Int(opener(@jolts.size))
  prove every floor: Floor { @debate()[(Int(floor) + 5 - first) % 5].floor == floor }

  by_floor(floor => @debate()[(Int(floor) + 5 - first) % 5].said)
}

// Records the jolt, and moves the tiles.
pub fn Meeting.shake(edit self, leans: Leans) -> Jolt {
  require @all_have_spoken() and not @is_over()
  claim result == Jolt { said: (old self).announcements(), leans }
  claim @jolts == old @jolts + [result] and @speeches == old @speeches and @rulings == old @rulings
  claim every floor: Floor {
    @tiles[Int(floor)] == old @tiles[Int(floor)] + result.gain(floor)
  }

  jolt = Jolt { said: @announcements(), leans }
  proof stakes.tiles_only_change_hands(jolt)
  prove every floor: Floor { jolt.gain(floor) >= -max_loss } by {
    stakes.the_crowd_pays(jolt, floor)
  }

  @tiles = by_floor(floor => @tiles[Int(floor)] + jolt.gain(floor))
  @jolts.push(jolt)
  jolt
}

// Records the ruling, and moves the tiles. Returns none if that floor has been accused already.
pub fn Meeting.rule_on(edit self, accusation: Accusation, is_upheld: Bool) -> Ruling? {
  require @is_rebuilt and not @is_over()
  spec accused = if accusation.suspect is :second { 1 } else { 3 }
  spec award = if is_upheld { 12 - (old @jolts).size } else { -8 }
  claim @jolts == old @jolts and @speeches == old @speeches
  claim (result is none)
    == (old @rulings).any(earlier => earlier.accusation.suspect == accusation.suspect)
  claim if result is none { identical(self, old self) }
  claim if result is some(made) {
    made.accusation == accusation
      and made.is_upheld == is_upheld
      and made.jolt_index == @jolts.size
      and made.payment() == award.abs()
      and @rulings == old @rulings + [made]
      and @tiles[2] == old @tiles[2] + award
      and @tiles[accused] == old @tiles[accused] - award
      and every at in 0..5 { at == 2 or at == accused or @tiles[at] == (old @tiles)[at] }
  }

  if @rulings.any(earlier => earlier.accusation.suspect == accusation.suspect) { return none }

  ruling = Ruling { accusation, is_upheld, jolt_index: JoltIndex(@jolts.size) }
  @tiles = by_floor(floor => @tiles[Int(floor)] + ruling.gain(floor))
  @rulings.push(ruling)
  ruling
}
