// The dry remarks. They follow from the public record, and have no effect on the game.
import random
import ./floors { Floor }
import ./habits
import ./meeting { Meeting, Speech, jolt_count }
import ./stakes { Jolt }

pub const agenda: [Text; jolt_count] = [
  "A tremor is received and taken as read.",
  "Matters arising from the previous tremor.",
  "The carp have left the pond. Apologies for absence are accepted.",
  "The temple bell rings itself, and is ruled out of order.",
  "A motion from the floor. It is not established which.",
  "A stone lantern has resigned.",
  "A short recess is proposed. One opens in the courtyard.",
  "Correspondence: the hill next door writes to say that it is moving.",
  "The main shock, which apologizes for being late.",
  "An aftershock wishes to associate itself with the previous speaker.",
  "The ground has one small further point.",
  "Any other business.",
]

const ground_content: List<Text> = [
  "I have nothing to hide. I have doors.",
  "Speaking as the one who holds you all up.",
  "I was here first.",
  "I am in close touch with the situation.",
  "Plain timber, plain speech.",
  "Somebody has to be sensible.",
  "I have always supported my colleagues.",
]

const ground_sore: List<Text> = [
  "No, I am not upset.",
  "They were only tiles.",
  "Thirteen centuries I have carried you.",
  "I bear no grudge. I bear everything else.",
  "Since we are all such friends.",
  "I have quite forgotten the last jolt.",
  "Do go on standing on me.",
]

const second_quiet: List<Text> = [
  "For what it's worth.",
  "A small matter. Hardly worth minuting.",
  "I suppose.",
  "If nobody minds.",
  "Seconded. It is what I am for.",
  "I have no speech prepared.",
]

const second_loud: List<Text> = [
  "You have my word as a mezzanine.",
  "I have never been more sincere.",
  "Let me be absolutely clear.",
  "Carve it on my lintel.",
  "Would this veranda lie to you?",
  "My position is a matter of principle.",
  "I swear it on the ground floor.",
]

const fourth_lines: List<Text> = [
  "I have run the figures.",
  "One prefers somewhere less crowded.",
  "I see no reason to doubt anybody.",
  "Subject to the final count.",
  "It is simple arithmetic.",
  "I reserve the right to recalculate.",
  "The popular side is so rarely any good.",
  "I keep a tally on my rafters.",
  "I take a higher view than most of you.",
  "Please speak up. I am carrying a one.",
  "I was unfashionable before it caught on.",
  "My forecast assumes good faith.",
]

const top_lines: List<Text> = [
  "I was just about to say that.",
  "An idea entirely my own.",
  "It came to me on the wind.",
  "I have always thought so, since just now.",
  "One must lead from the top.",
  "Yes. That. What was it again?",
  "It sounded so well put.",
  "I am my own floor.",
  "Hear, hear.",
  "I feel this strongly, I gather.",
  "Unless anyone has anything louder.",
  "A pigeon agrees with me.",
]

const top_unprompted: List<Text> = [
  "Oh. Is nobody sure?",
  "I had hoped to be told.",
  "Must I think of one myself?",
]

const after_honest_win: List<Text> = [
  "The third floor did what it said it would. Several members call this sharp practice.",
  "The third floor told the truth. An inquiry is proposed.",
  "The third floor's candor is noted, with suspicion.",
  "It is asked whether honesty is allowed. Regrettably, it is.",
  "The third floor kept its word. Nobody had planned for that.",
  "Members feel misled by the third floor's accuracy.",
]

const after_lying_win: List<Text> = [
  "The third floor's statement is amended to its opposite, and approved.",
  "The third floor explains that it meant the other one.",
  "The third floor was misquoted, by itself.",
  "The third floor is thanked for its flexibility.",
  "The third floor says that it was facing the other way at the time.",
]

const after_deadlock: List<Text> = [
  "The others split two and two. The third floor had the casting vote, and paid for it.",
  "Two against two. The third floor was a crowd wherever it went.",
  "The third floor broke a tie, and has been sent the bill.",
  "The others divided evenly, leaving the third floor a choice of defeats.",
  "Two each way. It is observed that the time to escape was during the speeches.",
  "The third floor completed a majority. No thanks were offered.",
]

const after_avoidable_loss: List<Text> = [
  "There was room on the other side. The pillar merely mentions it.",
  "The third floor joined the consensus, at the usual price.",
  "The third floor's cunning was widely shared.",
  "The third floor had the same original idea as most of the building.",
  "The third floor is reminded that the minutes are available.",
  "The third floor's generosity is noted. It asks for this to be struck.",
]

const after_unanimity: List<Text> = [
  "The meeting was unanimous. It is resolved that this must never happen again.",
  "All five agreed. The pillar had to put down its brush and hold on.",
  "Agreement broke out. Nobody was hurt.",
]

// Deals out remarks, and repeats none until the rest of its list has been used.
pub type Remarks { rng: random.Rng, used: Set<Text> = Set() }

pub fn Remarks.new(take rng: random.Rng) -> Remarks { Remarks { rng } }

fn Remarks.pick(edit self, lines: [Text]) -> Text {
  require not lines.is_empty()

  if lines.all(line => @used.has(line)) { @used.retain(line => not lines.has(line)) }
  fresh = lines.filter(line => not @used.has(line))
  line = @rng.choice(fresh) else panic("a list of remarks is empty")
  @used.add(line)
  line
}

// Returns none for the player, who can supply their own.
pub fn Remarks.on_speech(edit self, meeting: Meeting, speech: Speech) -> Text? {
  match speech.floor {
    :ground if habits.ground_has_just_lost(meeting) => @pick(ground_sore)
    :ground => @pick(ground_content)
    :second if habits.sounds_confident(speech.said) => @pick(second_loud)
    :second => @pick(second_quiet)
    :third => none
    :fourth => @pick(fourth_lines)
    :top if habits.last_confident_side(meeting) is none => @pick(top_unprompted)
    :top => @pick(top_lines)
  }
}

// Returns the pillar's comment on how the player did.
pub fn Remarks.on_jolt(edit self, jolt: Jolt) -> Text {
  match jolt.outcome(:third) {
    :won if jolt.told_truth(:third) => @pick(after_honest_win)
    :won => @pick(after_lying_win)
    :lost if Floor.all.count(floor => jolt.outcome(floor) is :won) == 2 => @pick(after_deadlock)
    :lost => @pick(after_avoidable_loss)
    :unopposed => @pick(after_unanimity)
  }
}
