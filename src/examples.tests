// Short ways to write a jolt, or set up a meeting, in a test.
import ./floors { Announcement, Bid, Leans, Side, by_floor }
import ./meeting { Meeting }
import ./stakes { Jolt }

fn side_of(letter: u8) -> Side {
  if letter == 'L' { :left } else { :right }
}

pub fn letter_of(side: Side) -> Text { side.name.first_bytes(1).upper_ascii() }

// Reads leans such as "LRRLL", from the bottom up.
pub fn leans_of(letters: Str) -> Leans { by_floor(floor => side_of(letters[Int(floor)])) }

// Reads an announcement such as "L4".
pub fn announcement_of(word: Str) -> Announcement {
  Announcement { side: side_of(word[0]), bid: Bid(word[1] - '0') }
}

// Reads announcements such as "L1 R2 L3 L4 R5", and then the leans, both from the bottom up.
pub fn jolt_of(said: Str, leans: Str) -> Jolt {
  words = said.words().list()
  Jolt { said: by_floor(floor => announcement_of(words[Int(floor)])), leans: leans_of(leans) }
}

// Hears announcements such as "L1 R4", in speaking order.
pub fn hear_all(edit meeting: Meeting, words: Str) {
  for word in words.words() { meeting.hear(announcement_of(word)) }
}

// Returns a new meeting that has heard these announcements.
pub fn meeting_after(words: Str) -> Meeting {
  var meeting = Meeting.new()
  hear_all(edit meeting, words)
  meeting
}

// Debates and settles a whole jolt, which is written as it is for `jolt_of`.
pub fn play_jolt(edit meeting: Meeting, said: Str, leans: Str) {
  jolt = jolt_of(said, leans)
  while meeting.next_speaker() is some(floor) { meeting.hear(jolt.said[Int(floor)]) }
  expect meeting.shake(jolt.leans) == jolt
}
