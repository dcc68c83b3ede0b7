# Notes

## Rules that must always hold
These hold in a rebuilt meeting too, accusations included.
1. Tiles only change hands: the total never changes, and nobody owes tiles that they don't have.
2. The crowded side loses its bids to those who swung against it, and a winner who told the truth always gets extra.
3. Nobody can peek at my lean.
4. Every floor keeps its habit, and the minutes hold all that I need to work out its lean.
5. The sway that I'm told about is the one that the leans made: an inch for each lean that no opposite lean cancels.
6. The pagoda always survives, and the engineer always praises its cooperation.
7. Nails are never discussed. A line with a word that begins with "nail" gets only a silence, whatever marks or other words stand around it. This covers the meeting, so an unknown option such as `--nails` is still named in its error.
8. Nobody is named a winner, or said to tie, unless all twelve jolts were played.
9. The same seed and the same moves give the same game in every version, however I spell the moves. Any side and bid that the game prints can be typed back just as printed, and a no-break space (U+00A0) counts as a space anywhere in any line.
10. An accusation is upheld exactly when it names the habit by which that floor leans all meeting.
11. Until the carpenter speaks, only leans and rulings give a rebuilt floor's habit away: two rebuilt meetings with the same number and the same typing print the same until a lean or a ruling differs.
12. A floor pays for being found out once at most, and I never pay twice for accusing the same floor of the same habit.
13. No accusation changes anybody's speech or lean.
14. The figure that a refusal says I need is exact: with that many tiles I'd be heard at that question, and with one fewer I wouldn't. It never depends on whether I'm right.

## Other rules that a player would notice
### Habits
- The ground floor lies after every jolt in which it lost tiles, in the very next one, and at no other time.
- Unless they're rebuilt, the second floor is loud and the fourth is counting. So `--habits loud,counting` plays the same jolts as the ordinary meeting of that number.
- The fourth floor announces the side that fewer have named so far in this jolt, or either side at a tie.
- The top floor announces the side of the last confident speaker, even from an earlier jolt, and leans with the last one that it heard before the jolt. It copies the announced side alone, and never sounds confident itself. Until somebody has, it picks a side and keeps its word.
- These are the six habits that the second and fourth floors can have:
  - **loud** lies exactly when it sounds confident.
  - **counting** leans to the side that fewer of all five named.
  - **contrary** leans opposite to the side that the floor just below it announced.
  - **nervous** leans away from the last jolt's crowded side, even if all five were on it. In the first jolt it keeps its word.
  - **wary** leans opposite to where it expects me. It expects a lie if I lied in the last jolt, and otherwise the truth.
  - **clinging** leans where it expects me. It expects a lie if I lied in more than half of the settled jolts, and otherwise the truth.

### Jolts and the ending
- The ground floor speaks first in the first jolt, and the first word then moves up a floor each time. Turns go up the building and round to the ground.
- When two winners split the bids, the smaller share is rounded down, but is at least one tile. Between equal bids, an odd tile goes to the lower floor.
- Floors that finish with the same number of tiles share a place.
- Leaving early drops the unfinished jolt with its bids. The engineer visits, the final count gives places, and the last line is "The meeting stands adjourned after N of 12 jolts. Nobody wins.", where N jolts were settled. The exit code is 0 if I quit or the input ends, and 2, with an error message, if the input can't be read. Ctrl-C stops the program at once, with no ending.

### Typing
- An announcement is a side, an optional comma, the bid, an optional `tile` or `tiles` (either, with any bid) and one optional `!`. They come in that order, in any case, with or without spaces between. The bid may have a plus sign or leading zeros. Only the bid makes it confident, so `LEFT, 2 tiles!` is just `left 2`. No other mark is part of a move, so `>L4!` and `“left 3”` are refused.
- Such a line with a bid outside 1 to 5 gets the reply that `left 6` gets. So does `left 3 bricks`, but `left, 3 bricks` isn't understood. At the lean, an announcement gets "Bidding has closed", whatever its bid.
- The commands have other names: `m` for `minutes`, `hints` for `hint`, `h`, `?` or `rules` for `help`, and `q` or `exit` for `quit`.
- In looking for "nail" and `accuse`, a word is a run of the letters A to Z, in either case. Anything else only separates words, even a digit or an accented letter. So `énails` gets the silence, and `snails` doesn't.
- A line may be of any length. Any 50 MB line of valid UTF-8 takes under 300 MB of memory, and gets its usual reply.

### Rebuilt meetings
- With `--rebuilt`, all 30 pairs are about equally common, and follow no pattern.
- `--habits` names the pair, with or without `--rebuilt`. It takes two different names in small letters, with a comma and no space between. Any other value, like a `--seed` that isn't a number, is an error that names the option, with exit code 2 and no meeting.
- The rules warn of the limit on accusing after two fines. The two floors have hints that fit any habit. When others win, the verdict stops at "There will be other earthquakes."
- An accusation is `accuse`, `second` or `fourth`, an optional `floor` and a habit, in any case, with any spaces between. Any other line whose first word is `accuse`, such as `accuse: second wary` or `"accuse second wary"` with its quotes, is shown an example. Whatever the reply, the question is asked again. In an ordinary meeting, `accuse` isn't understood.
- A ruling's tiles move at once, and stay moved if I leave or later find that floor out. They count in every total, place and verdict, but in no jolt's gains. A dismissal doesn't tell me the floor's habit. The minutes list the rulings in order, under the tiles.
- An accusation is refused by the first of these that applies. A refusal costs nothing, and isn't minuted.
  - That floor's habit has been upheld: "The second floor has been found out, and that is enough."
  - That habit has been dismissed for that floor: "It is already minuted that the fourth floor is not loud."
  - I can't spare the fine: "You cannot spare 8 tiles for a fine, with the earthquake still to pay for." A second line follows, such as "You have 84 tiles, and would need 92. Fewer will do after this jolt." In the twelfth jolt, its last sentence is left out.
