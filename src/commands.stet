// Makes sense of a line that the player typed.
import ./floors { Announcement, Bid, Side }

pub type Command =
  | announce(Announcement)
  | lean(Side)
  | bad_bid  // What follows the side isn't just a number from 1 to 5.
  | minutes
  | hint
  | help
  | quit
  | unmentionable
  | unknown

table word_command(word: Str) -> Command {
  "left" or "l"                   => :lean(:left)
  "right" or "r"                  => :lean(:right)
  "minutes" or "m"                => :minutes
  "hint" or "hints"               => :hint
  "help" or "h" or "?" or "rules" => :help
  "quit" or "q" or "exit"         => :quit
  else                            => :unknown
}

const not_letters = ascii_set_where(byte => byte is not 'a'..='z')

// Takes "left 3", "L3" or "right", in any case and with any spacing.
pub fn parse(line: [u8]) -> Command {
  text = line.utf8_lossy().trim().lower_ascii()
  if text.split_in(not_letters).any(word => word.starts_with("nail")) { return :unmentionable }

  number_at = text.find_in(ascii_set("0123456789+-")) else return word_command(text)
  :lean(side) = word_command(text[..number_at].trim()) else return :unknown
  number = text[number_at..].to_int() else return :bad_bid
  bid = Bid.of(number) else return :bad_bid
  :announce(Announcement { side, bid })
}
