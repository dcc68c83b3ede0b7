// How the building moves, given how its floors lean.
import ./floors { Leans, Side, count_leaning }

// Opposite leans cancel in pairs, and five is odd, so one, three or five are left over.
pub type Inches = Int where 1 <= it <= 5

pub data Sway { toward: Side, inches: Inches }

pub fn sway_of(leans: Leans) -> Sway {
  // The building moves an inch for each floor that isn't canceled by another.
  claim result.inches
    == leans.count(lean => lean == result.toward) - leans.count(lean => lean != result.toward)
  claim result.inches is 1 | 3 | 5

  toward: Side = if count_leaning(leans, :left) >= 3 { :left } else { :right }
  Sway { toward, inches: 2 * count_leaning(leans, toward) - 5 }
}

// Counts the places where a floor leans away from the one below it.
pub fn count_bends(leans: Leans) -> Int { [1, 2, 3, 4].count(at => leans[at] != leans[at - 1]) }

pub fn Sway.text(self) -> Text { "{@inches.with_noun("inch", "inches")} to the {@toward}" }
