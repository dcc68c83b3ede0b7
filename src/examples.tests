// Short ways to write a jolt in a test.
import ./floors { Announcement, Bid, Leans, Side, by_floor }
import ./stakes { Jolt }

fn side_of(letter: u8) -> Side {
  if letter == 'L' { :left } else { :right }
}

// Reads leans such as "LRRLL", from the bottom up.
pub fn leans_of(letters: Str) -> Leans { by_floor(floor => side_of(letters[Int(floor)])) }

// Reads an announcement such as "L4".
pub fn announcement_of(word: Str) -> Announcement {
  Announcement { side: side_of(word[0]), bid: Bid(word[1] - '0') }
}

// Reads announcements such as "L1 R2 L3 L4 R5", and then the leans, both from the bottom up.
pub fn jolt_of(said: Str, leans: Str) -> Jolt {
  words = said.words().list()
  Jolt { said: by_floor(floor => announcement_of(words[Int(floor)])), leans: leans_of(leans) }
}
