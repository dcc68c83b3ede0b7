// Five Floors in Disagreement. This is the only module that reads or prints.
must not panic  // A crash would skip the ending, and the pagoda always survives.

import cli
import io
import random
import ./briefing
import ./commands { Command }
import ./ending
import ./floors { Announcement, Side }
import ./habits
import ./meeting { Meeting, Ruling, Speech }
import ./minutes
import ./rebuilt { Accusation, Pair }
import ./remarks { Remarks }
import ./replies
import ./report
import ./stakes { Jolt }

// Play one storey of a pagoda, and bluff the other four about which way you'll lean.
data Options {
  seed: Int?,     // hold the meeting with this number again
  rebuilt: Bool,  // give the second and fourth floors secret new habits
  habits: Pair?,  // the same, but name their habits, as in wary,nervous
}

Options is cli.Cli { seed as "--seed N", habits as "--habits A,B" }

// Your turn records the line that you've just typed. Any other floor's records its own choice.
claim before Meeting.hear(state, said) {
  if state.next_speaker() is some(:third) {
    last io.Reader.read_line returned some(line) and commands.parse(line) == :announce(said)
  } else {
    last habits.announcement(seen, floor, _) returned some(chosen)
      and identical(seen, state)
      and state.next_speaker() == floor
      and said == chosen
  }
}

// You lean the way that you've just typed, and the others lean by their habits.
claim before Meeting.shake(state, leans) {
  last io.Reader.read_line returned some(line)
    and commands.parse(line) is :lean(yours)
    and last habits.leans(seen, _, given) returned chosen
    and identical(seen, state)
    and given == yours
    and leans == chosen
}

// The habits are chosen once, and the floors lean by them all meeting.
claim before choose_pair(_, _) { not choose_pair called }
claim before habits.leans(_, pair, _) { last choose_pair returned chosen and pair == chosen }

// In an ordinary meeting, they're the two habits that those floors always had.
claim before habits.leans(state, pair, _) { state.is_rebuilt or pair == rebuilt.original }

// The accusation that you've just typed is upheld exactly when it names that floor's habit.
claim before Meeting.rule_on(_, accusation, is_upheld) {
  last io.Reader.read_line returned some(line)
    and commands.parse(line) == :accuse(accusation)
    and last choose_pair returned chosen
    and is_upheld
      == (accusation.habit
        == if accusation.suspect is :second { chosen.second } else { chosen.fourth })
}

// A refusal is written from the figure that has just been worked out, and the meeting as it stands.
claim before replies.want_of_tiles(seen, needed) {
  last Meeting.rule_on(state, _, _) returned :cannot_spare_fine(enough)
    and identical(seen, state)
    and needed == enough
}

// The reports are written from the jolt that has just happened, and the meeting as it stands.
claim before report.aftermath(jolt, tiles, _) {
  last Meeting.shake(state, _) returned shaken and jolt == shaken and tiles == state.tiles
}

// A remark is chosen for the speech or the jolt that has just happened.
claim before Remarks.on_speech(_, seen, speech) {
  last Meeting.hear(state, _) returned _
    and identical(seen, state)
    and speech == state.speeches.last()
}

claim before Remarks.on_jolt(_, jolt) { last Meeting.shake returned shaken and jolt == shaken }

// The carpenter is told the habits that were chosen.
claim before ending.closing(_, pair) { last choose_pair returned chosen and pair == chosen }

// Every jolt and every ruling still stands at the ending, even if you leave.
claim before ending.closing(ended, _) { jolts_stand(ended, earlier: []) }
claim before ending.closing(ended, _) { rulings_stand(ended, earlier: []) }

// The meeting stops short of its twelve jolts only if you quit, or your input ends or fails.
claim before ending.closing(ended, _) {
  ended.jolts.size == 12
    or (last io.Reader.read_line returned some(line) and commands.parse(line) is :quit)
    or last io.Reader.read_line returned none
    or io.Reader.read_line failed
}

// Says that nothing but `shake` has changed the jolts since they were `earlier`.
spec fn jolts_stand(meeting: Meeting, earlier: [Jolt]) -> Bool {
  if Meeting.shake called {
    last Meeting.shake(state, _) returned _ and meeting.jolts == state.jolts
  } else {
    meeting.jolts == earlier
  }
}

// Says that nothing but `rule_on` has changed the rulings since they were `earlier`.
spec fn rulings_stand(meeting: Meeting, earlier: [Ruling]) -> Bool {
  if Meeting.rule_on called {
    last Meeting.rule_on(state, _, _) returned _ and meeting.rulings == state.rulings
  } else {
    meeting.rulings == earlier
  }
}

fn accuse(edit meeting: Meeting, pair: Pair, accusation: Accusation) {
  require meeting.is_rebuilt and not meeting.is_over()

  answer = meeting.rule_on(accusation, pair.upholds(accusation))
  Console.print(replies.to_accusation(meeting, accusation, answer))
}

// Returns the next command that isn't dealt with here, or none if the player has left.
fn ask(edit input: io.Reader, edit meeting: Meeting, pair: Pair, question: Str) -> Command? {
  require not meeting.is_over()

  loop {
    invariant rulings_stand(meeting, old meeting.rulings)

    Console.print(question)
    match commands.parse(try input.read_line()) {
      :quit => return none
      :minutes => Console.print(minutes.write_up(meeting))
      :hint => Console.print(minutes.hints(meeting.is_rebuilt))
      :help => Console.print(briefing.rules(meeting.is_rebuilt))
      :unmentionable => Console.print(replies.silence)
      :accuse(accusation) if meeting.is_rebuilt => accuse(edit meeting, pair, accusation)
      :bad_accusation if meeting.is_rebuilt => Console.print(replies.bad_accusation)
      other => return other
    }
  }
}

fn ask_announcement(edit input: io.Reader, edit meeting: Meeting, pair: Pair) -> Announcement? {
  require not meeting.is_over()

  loop {
    invariant rulings_stand(meeting, old meeting.rulings)

    match try ask(edit input, edit meeting, pair, replies.announcement_question) {
      :announce(said) => return said
      :lean(side) => Console.print(replies.missing_bid(side))
      :bad_bid => Console.print(replies.bad_bid)
      else => Console.print(replies.not_an_announcement)
    }
  }
}

fn ask_lean(edit input: io.Reader, edit meeting: Meeting, pair: Pair) -> Side? {
  require not meeting.is_over()

  loop {
    invariant rulings_stand(meeting, old meeting.rulings)

    match try ask(edit input, edit meeting, pair, replies.lean_question) {
      :lean(side) => return side
      :announce(_) | :bad_bid => Console.print(replies.late_bid)
      else => Console.print(replies.not_a_lean)
    }
  }
}

// Returns when the last jolt is over, or the player leaves.
fn play(edit meeting: Meeting, pair: Pair, seed: Int) {
  var input = io.stdin(), rng = random.stream(seed, 0)
  var remarks = Remarks.new(random.stream(seed, 1))  // Editing a joke mustn't change a seed's game.
  while not meeting.is_over() {
    invariant jolts_stand(meeting, old meeting.jolts)
    invariant rulings_stand(meeting, old meeting.rulings)

    Console.print("\n{report.heading(meeting)}")
    while meeting.next_speaker() is some(floor) {
      said = habits.announcement(meeting, floor, edit rng)
        else ask_announcement(edit input, edit meeting, pair)
        else return
      meeting.hear(said)
      speech = Speech { floor, said }
      Console.print(report.speech_line(speech, remarks.on_speech(meeting, speech)))
    }

    yours = ask_lean(edit input, edit meeting, pair) else return
    jolt = meeting.shake(habits.leans(meeting, pair, yours))
    Console.print("\n{report.aftermath(jolt, meeting.tiles, remarks.on_jolt(jolt))}")
  }
}

fn choose_pair(options: Options, seed: Int) -> Pair {
  options.habits else if options.rebuilt { rebuilt.draw(seed) } else { rebuilt.original }
}

fn main() -> u8 {
  // A meeting that opens gets its ending, however it stops, and the ending is printed.
  claim after briefing.opening(_, _) returned _ { ending.closing returned _ }
  claim after ending.closing(_, _) returned text { Console.print(text) called }

  options = cli.read<Options>("five-floors") catch e { return cli.report(e) }
  seed = options.seed else (1 + Random.below(999_999))
  pair = choose_pair(options, seed)
  var meeting = Meeting.new(is_rebuilt: options.rebuilt or options.habits is not none)
  var exit_code: u8 = 0
  Console.print(briefing.opening(seed, meeting.is_rebuilt))
  play(edit meeting, pair, seed) catch e { exit_code = io.report(2, "five-floors: {e}") }
  Console.print("")
  Console.print(ending.closing(meeting, pair))
  exit_code
}
