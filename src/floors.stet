// The floors, and what each of them can say and do.

// From the bottom up. The player is the third.
pub table Floor | title: Str     | heading: Str {
  ground        | "Ground floor" | "Ground"
  second        | "Second floor" | "Second"
  third         | "You"          | "You"
  fourth        | "Fourth floor" | "Fourth"
  top           | "Top floor"    | "Top"
}

pub type Side = left | right

pub table Side.opposite(self) -> Side {
  :left  => :right
  :right => :left
}

pub const max_bid = 5

pub type Bid = Int where 1 <= it <= max_bid

pub data Announcement { side: Side, bid: Bid }

// Each of these has one item for each floor, from the bottom up.
pub type Announcements = [Announcement; 5]
pub type Leans = [Side; 5]

pub fn count_leaning(leans: Leans, side: Side) -> Int { leans.count(lean => lean == side) }

pub fn by_floor<T>(item: fn(Floor) -> T) -> [T; 5] {
  [item(:ground), item(:second), item(:third), item(:fourth), item(:top)]
}
