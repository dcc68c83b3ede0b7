// The rules of SPEC.md and NOTES.md, written plainly for the audit. This takes a few types from the
// game, and none of its logic. Floors count from 0 at the ground, so the player is 2.
import ./floors { Bid, Side }
import ./rebuilt { Habit, Pair, Suspect }

pub data Move { said: Side, bid: Bid, lean: Side }

pub type JoltNumber = Int where 1 <= it <= 12

// An accusation, and the question that it's typed at.
pub data Charge { jolt: JoltNumber, is_at_lean: Bool, suspect: Suspect, habit: Habit }

// One floor's part in a jolt.
pub data Part { said: Side = :left, bid: Int = 0, leaned: Side = :left, gain: Int = 0 }

pub type Parts = [Part; 5]

pub data Model {
  pair: Pair?,  // This is none in an ordinary meeting.
  jolts: List<Parts> = [],
  coming: Parts = [Part {}; 5],
  confident: Side? = none,
  found_out: List<Suspect> = [],
  dismissed: List<(Suspect, Habit)> = [],
  awards: [Int; 5] = [0; 5],
  minuted_rulings: List<Text> = [],
}

fn other_side(side: Side) -> Side {
  if side is :left { :right } else { :left }
}

pub fn crowded_side(parts: Parts) -> Side {
  if parts.count(part => part.leaned is :left) > 2 { :left } else { :right }
}

pub fn inches(parts: Parts) -> Int {
  parts.sum(part => if part.leaned is :left { -1 } else { 1 }).abs()
}

pub fn winners(parts: Parts) -> List<Int> {
  [0, 1, 2, 3, 4].filter(floor => parts[floor].leaned != crowded_side(parts))
}

pub fn pot(parts: Parts) -> Int {
  parts.filter(part => part.leaned == crowded_side(parts)).sum(part => part.bid)
}

fn settle(edit parts: Parts) {
  won = winners(parts)
  staked = pot(parts)
  match won {
    [only] => parts[only].gain = staked
    [lower, upper] => {
      (large, small) = if parts[upper].bid > parts[lower].bid {
        (upper, lower)
      } else {
        (lower, upper)
      }

      parts[small].gain = max(1, staked * parts[small].bid / (parts[small].bid + parts[large].bid))
      parts[large].gain = staked - parts[small].gain
    }
    else => return
  }

  for loser in [0, 1, 2, 3, 4].filter(floor => not won.has(floor)) {
    parts[loser].gain = -parts[loser].bid
    for winner in won {
      if parts[winner].said == parts[winner].leaned {
        parts[loser].gain -= 1
        parts[winner].gain += 1
      }
    }
  }
}

pub fn Model.tiles(self, floor: Int) -> Int {
  100 + @jolts.sum(parts => parts[floor].gain) + @awards[floor]
}

pub fn Model.hear(edit self, floor: Int, said: Side, bid: Int) {
  @coming[floor] = Part { said, bid }
  if bid >= 4 { @confident = said }
}

fn is_heard(tiles: Int, settled: Int, bid: Bid?) -> Bool {
  worst_losses = (bid else 5) + 2 + 7 * (11 - settled)
  tiles - 8 - worst_losses >= 0
}

// Finds the tiles that are needed by trying each number, and says that fewer will do if they would.
fn Model.refusal(self, bid: Bid?) -> Text {
  var needed = 0
  while not is_heard(needed, @jolts.size, bid) { needed += 1 }

  waiting_helps = @jolts.size + 1 < 12 and is_heard(needed - 1, @jolts.size + 1, none)
  advice = if waiting_helps { " Fewer will do after this jolt." } else { "" }
  """
    You cannot spare 8 tiles for a fine, with the earthquake still to pay for.
    You have {@tiles(2).with_noun("tile", "tiles")}, and would need {needed}.{advice}
    """
}

// Returns the reply. `bid` is the player's in the coming jolt, if they've made it.
pub fn Model.accuse(edit self, suspect: Suspect, habit: Habit, bid: Bid?) -> Text {
  pair = @pair else panic("nobody is accused in an ordinary meeting")
  if @found_out.has(suspect) {
    return "The {suspect} floor has been found out, and that is enough."
  }

  if @dismissed.has((suspect, habit)) {
    return "It is already minuted that the {suspect} floor is not {habit}."
  }

  if not is_heard(@tiles(2), @jolts.size, bid) { return @refusal(bid) }

  (floor, truth) = if suspect is :second { (1, pair.second) } else { (3, pair.fourth) }
  award = if habit == truth { 12 - @jolts.size } else { -8 }
  reply = match award {
    -8 => "Dismissed. The {suspect} floor is not {habit}, and you pay it 8 tiles."
    1 => "Upheld. The {suspect} floor is {habit}, and pays you 1 tile."
    else => "Upheld. The {suspect} floor is {habit}, and pays you {award} tiles."
  }

  if habit == truth { @found_out.push(suspect) } else { @dismissed.push((suspect, habit)) }
  @awards[2] += award
  @awards[floor] -= award
  @minuted_rulings.push("Jolt {@jolts.size + 1}: {reply}")
  reply
}

fn Model.lean(self, floor: Int, habit: Habit) -> Side {
  own = @coming[floor]
  yours = @coming[2].said
  lies = @jolts.map(parts => parts[2].said != parts[2].leaned)
  match habit {
    :loud => if own.bid >= 4 { other_side(own.said) } else { own.said }
    :counting => if @coming.count(part => part.said is :left) > 2 { :right } else { :left }
    :contrary => other_side(@coming[floor - 1].said)
    :nervous => if @jolts.last() is some(before) {
      other_side(crowded_side(before))
    } else {
      own.said
    }
    :wary => if lies.last() == true { yours } else { other_side(yours) }
    :clinging => if lies.count(lie => lie) > lies.count(lie => not lie) {
      other_side(yours)
    } else {
      yours
    }
  }
}

pub fn Model.shake(edit self, yours: Side) -> Parts {
  var parts = @coming
  is_sore = @jolts.last() is some(before) and before[0].gain < 0
  parts[0].leaned = if is_sore { other_side(parts[0].said) } else { parts[0].said }
  parts[1].leaned = @lean(1, @pair?.second else :loud)
  parts[2].leaned = yours
  parts[3].leaned = @lean(3, @pair?.fourth else :counting)
  parts[4].leaned = @confident else parts[4].said
  settle(edit parts)
  @jolts.push(parts)
  parts
}
