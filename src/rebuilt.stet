// The habits that the second and fourth floors can be given, and which of them each one has.
import ./floors { Floor }

pub type Habit = loud | counting | contrary | nervous | wary | clinging

// The floors that can be rebuilt.
pub table Suspect | floor: Floor | below: Floor {
  second          | :second      | :ground
  fourth          | :fourth      | :third
}

// This is a rebuilt meeting's secret, so it's kept apart from the Meeting, which is public.
pub data Pair { second: Habit, fourth: Habit } where second != fourth

// The two floors lean by these in an ordinary meeting.
pub const original = Pair { second: :loud, fourth: :counting }

pub fn Pair.habit_of(self, suspect: Suspect) -> Habit {
  match suspect {
    :second => @second
    :fourth => @fourth
  }
}
