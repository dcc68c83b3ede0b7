// The habits that the second and fourth floors can be given, and which of them each one has.
import random
import ./floors { Floor }

pub table Habit | summary: Str {
  loud          | "Lies exactly when it sounds confident."
  counting      | "Leans to the side that fewer of all five named."
  contrary      | "Leans against the word of the floor just below it."
  nervous       | "Leans away from the last jolt's crowd. At first, keeps its word."
  wary          | "Avoids you. Expects a lie only if you lied in the last jolt."
  clinging      | "Follows you. Expects a lie only if you lied in most jolts so far."
}

// The floors that can be rebuilt.
pub table Suspect | floor: Floor | below: Floor {
  second          | :second      | :ground
  fourth          | :fourth      | :third
}

// This is a rebuilt meeting's secret, so it's kept apart from the Meeting, which is public.
pub data Pair { second: Habit, fourth: Habit } where second != fourth

// The two floors lean by these in an ordinary meeting.
pub const original = Pair { second: :loud, fourth: :counting }

// Returns the pair that a meeting's number picks. It has a stream of its own, so that what the
// floors say is no clue to it.
pub fn draw(seed: Int) -> Pair {
  var rng = random.stream(seed, 2)
  second = rng.below(6)
  fourth = (second + 1 + rng.below(5)) % 6  // This is any of the other five.
  Pair { second: Habit.all[second], fourth: Habit.all[fourth] }
}

pub fn Pair.habit_of(self, suspect: Suspect) -> Habit {
  match suspect {
    :second => @second
    :fourth => @fourth
  }
}

pub data Accusation { suspect: Suspect, habit: Habit }

pub fn Pair.upholds(self, accusation: Accusation) -> Bool {
  @habit_of(accusation.suspect) == accusation.habit
}

pub Pair is Shown {
  fn text(self) -> Text { "{@second},{@fourth}" }
}

// Reads the value of --habits, such as "wary,nervous".
pub Pair is FromText {
  misfit = "must be two different habits out of loud, counting, contrary, nervous, wary and clinging, as in wary,nervous"

  fn read(text: Str) -> Pair? {
    (lower, upper) = text.cut(',')
    second = try Habit.from_name(lower)
    fourth = try Habit.from_name(try upper)
    if second == fourth { return none }
    Pair { second, fourth }
  }
}
