// The state of a game. All of it is public knowledge: a lean only gets here once it has happened.
import ./floors { Announcement, Announcements, Floor, Leans, by_floor }
import ./stakes { Jolt, max_loss }

pub const jolt_count = 12
pub const starting_tiles = 100

pub data Speech { floor: Floor, said: Announcement }

pub type Meeting {
  pub readonly is_rebuilt: Bool,
  pub readonly tiles: [Int; 5] = [starting_tiles; 5],
  pub readonly speeches: List<Speech> = [],  // Every announcement so far, in order.
  pub readonly jolts: List<Jolt> = [],
}
  // The total never changes.
  claim @tiles.sum() == 5 * starting_tiles
  // Every floor can afford to lose every jolt that's left, so nobody ever runs short.
  claim every held in @tiles { held >= max_loss * (jolt_count - @jolts.size) }
  claim @jolts.size <= jolt_count
  claim 5 * @jolts.size <= @speeches.size <= 5 * @jolts.size + 5
  // A floor's tiles are accounted for by its own gains and losses.
  claim every floor: Floor {
    @tiles[Int(floor)] == starting_tiles + @jolts.sum(jolt => jolt.gain(floor))
  }
  // Turns go up the building and round, and each jolt's begin a floor higher.
  claim every at, speech in @speeches { Int(speech.floor) == (at / 5 + at) % 5 }
  // A jolt is settled on the words that each floor spoke in its debate.
  claim every at in 0..5 * @jolts.size {
    @jolts[at / 5].said[Int(@speeches[at].floor)] == @speeches[at].said
  }

pub fn Meeting.new(is_rebuilt: Bool = false) -> Meeting {
  claim result.speeches.is_empty() and result.tiles == [100; 5]

  Meeting { is_rebuilt }
}

// The first word moves up a floor with each jolt. Jolts count from 0 here.
pub fn opener(jolt_index: Size) -> Floor { Floor.all[jolt_index % 5] }

pub fn Meeting.is_over(self) -> Bool { @jolts.size == jolt_count }

pub fn Meeting.all_have_spoken(self) -> Bool { @speeches.size == 5 * @jolts.size + 5 }

// Turns go up the building from the opener, and round to the ground. Returns none when it's time to
// lean.
pub fn Meeting.next_speaker(self) -> Floor? {
  if @all_have_spoken() { return none }
  Floor.all[(Int(opener(@jolts.size)) + @speeches.size) % 5]
}

// Returns the speeches about the coming jolt.
pub fn Meeting.debate(self) -> [Speech] {
  claim @speeches == @speeches[..5 * @jolts.size] + result

  @speeches[5 * @jolts.size..]
}

// Records the next speaker's announcement.
pub fn Meeting.hear(edit self, said: Announcement) {
  require not @is_over() and not @all_have_spoken()
  claim @tiles == old @tiles and @jolts == old @jolts
  claim (old self).next_speaker() is some(speaker)
    and @speeches == old @speeches + [Speech { floor: speaker, said }]

  floor = @next_speaker() else panic("everyone has already spoken")
  @speeches.push(Speech { floor, said })
}

// Returns what each floor said about the coming jolt.
pub fn Meeting.announcements(self) -> Announcements {
  require @all_have_spoken()
  claim every speech in @debate() { result[Int(speech.floor)] == speech.said }
  claim every floor: Floor { @debate().has(Speech { floor, said: result[Int(floor)] }) }

  first = Int(opener(@jolts.size))
  prove every floor: Floor { @debate()[(Int(floor) + 5 - first) % 5].floor == floor }

  by_floor(floor => @debate()[(Int(floor) + 5 - first) % 5].said)
}

// Records the jolt, and moves the tiles.
pub fn Meeting.shake(edit self, leans: Leans) -> Jolt {
  require @all_have_spoken() and not @is_over()
  claim result == Jolt { said: (old self).announcements(), leans }
  claim @jolts == old @jolts + [result] and @speeches == old @speeches
  claim every floor: Floor {
    @tiles[Int(floor)] == old @tiles[Int(floor)] + result.gain(floor)
  }

  jolt = Jolt { said: @announcements(), leans }
  proof stakes.tiles_only_change_hands(jolt)
  prove every floor: Floor { jolt.gain(floor) >= -max_loss } by {
    stakes.the_crowd_pays(jolt, floor)
  }

  @tiles = by_floor(floor => @tiles[Int(floor)] + jolt.gain(floor))
  @jolts.push(jolt)
  jolt
}
