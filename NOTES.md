# Notes

## Open questions about the spec
None.

## Rules that must always hold
These hold in a rebuilt meeting too, accusations included.
1. Tiles only change hands: the total never changes, and nobody owes tiles that they don't have.
2. The crowded side loses its bids to those who swung against it, and a winner who told the truth always gets extra.
3. Nobody can peek at my lean.
4. Every floor keeps its habit, and the minutes hold all that I need to work out its lean.
5. The sway that I'm told about is the one that the leans made.
6. The pagoda always survives, and the engineer always praises its cooperation.
7. Nails are never discussed.
8. Nobody is named a winner, or said to tie, unless all twelve jolts were played.
9. Any side and bid that the game prints can be typed back just as printed, and is played as that side and bid.
10. The same seed and the same moves give the same game as before, however I spell the moves.
11. An accusation is upheld exactly when it names the habit by which that floor leans all meeting.
12. Until the carpenter speaks, only leans and rulings give a rebuilt floor's habit away: two rebuilt meetings with the same number and the same typing print the same until a lean or a ruling differs.
13. A floor pays for being found out once at most.
14. I never pay twice for accusing the same floor of the same habit.
15. No accusation changes anybody's speech or lean.
16. The figure that a refusal says I need is exact: with that many tiles I'd be heard, and with one fewer I wouldn't. It never depends on whether I'm right.
17. A word that begins with "nail" gets only the silence, whatever marks stand around it.
18. Typing no-break spaces for spaces never changes a game.

## Other rules that a player would notice
The first four give the habits away.
- The ground floor lies after every jolt in which it lost tiles, in the very next one, and at no other time.
- The second floor, unless it's rebuilt, lies exactly when it sounds confident.
- The fourth floor announces the side that fewer have named so far in this jolt, or either side at a tie. Unless it's rebuilt, it leans to the side that fewer of all five named.
- The top floor announces the side of the last confident speaker, even from an earlier jolt, and leans with the last one that it heard before the jolt. It copies the announced side alone, and neither the bid nor the lean. It never sounds confident itself. Until somebody has, it picks a side and keeps its word.
- The ground floor speaks first in the first jolt, and the first word then moves up a floor each time. Turns go up the building and round to the ground.
- When all five lean the same way, no tile moves, and the ground floor doesn't count it as a loss.
- The losers pay the extra for honesty, on top of their bids.
- Two winners split the losers' bids in proportion to their own. The smaller share is rounded down, but is at least one tile. Between equal bids, an odd tile goes to the lower floor.
- The building sways an inch for each lean that no opposite lean cancels.
- Quitting, or the end of the input, drops the unfinished jolt with its bids. The engineer still visits, the tiles are counted, and the exit code is 0. Input that can't be read ends the meeting in the same way, but with an error message and exit code 2.
- A meeting that stops before its twelfth jolt is settled, in any of those ways, has no winner. The final count still gives places, and the last line is "The meeting stands adjourned after N of 12 jolts. Nobody wins.", where N jolts were settled.
- Ctrl-C stops the program at once, with no ending.
- An announcement is a side, an optional comma, the bid, an optional `tile` or `tiles` (either, with any bid) and one optional `!`. They come in that order, in any case, with or without spaces between. Only the bid makes it confident, so `LEFT, 2 tiles!` is just `left 2`.
- Such a line with a bid outside 1 to 5 gets the reply that `left 6` gets. At the lean, whatever its bid, it gets "Bidding has closed".
- The `>` in the minutes is no part of a move, so `L4!` can be typed back, and `>L4!` is refused.
- A line may be of any length. Any 50 MB line of valid UTF-8 takes under 300 MB of memory, and gets its usual reply.
- A line that isn't understood costs nothing, and the question is asked again. A line with a word that begins with "nail" gets only a silence.
- The silence about nails covers only the meeting. An unknown option such as `--nails` is named in its error message, like any other.
- Floors that finish with the same number of tiles share a place.

In a rebuilt meeting:
- The second and fourth floors each lean by a different one of six habits, and announce, bid and remark as in any meeting. So `--habits loud,counting` plays the same jolts as the ordinary meeting of that number.
  - **loud** lies exactly when it sounds confident.
  - **counting** leans to the side that fewer of all five named.
  - **contrary** leans opposite to the side that the floor just below it announced.
  - **nervous** leans away from the last jolt's crowded side, even if all five were on it. In the first jolt it keeps its word.
  - **wary** leans opposite to where it expects me. It expects a lie if I lied in the last jolt, and otherwise the truth.
  - **clinging** leans where it expects me. It expects a lie if I lied in more than half of the settled jolts, and otherwise the truth.
- With `--rebuilt`, the meeting's number picks the pair. All 30 are about equally common, and follow no pattern.
- `--habits` names the pair, with or without `--rebuilt`. It takes two different names in small letters, with a comma and no space between. Any other value is an error that names `--habits`, with exit code 2 and no meeting.
- The rules list the six habits, and warn of the limit on accusing after two fines. The two floors have hints that fit any of them.
- An accusation is `accuse`, `second` or `fourth`, an optional `floor` and a habit, in any case, with any spaces between. It can be made at either question, which is then asked again.
- If it's upheld, that floor pays me a tile for each jolt not yet settled, from 12 down to 1. If it's dismissed, I pay that floor 8, and am not told its habit.
- Those tiles move at once, and stay moved if I leave. They count in every total, place and verdict, but in no jolt's gains.
- After a dismissal I can accuse that floor of another habit, at once or later, on the same terms. Earlier fines aren't given back.
- An accusation is refused by the first of these that applies. A refusal costs nothing, isn't minuted, and is followed by the question again.
  - That floor's habit has been upheld: "The second floor has been found out, and that is enough."
  - That habit has been dismissed for that floor: "It is already minuted that the fourth floor is not loud."
  - A fine would leave me less than the unsettled jolts could cost: "You cannot spare 8 tiles for a fine, with the earthquake still to pay for." A jolt could cost 7, or my bid and 2 once I've announced. A true accusation is refused too, or the refusal would give the habit away. I can always spare the meeting's first two fines, and can try again once I have the tiles.
- That last refusal has a second line, such as "You have 84 tiles, and would need 92. Fewer will do after this jolt." The second figure is the fewest tiles with which I'd be heard at this very question. In the twelfth jolt, the last sentence is left out.
- Any other line whose first word is `accuse` is shown an example, and uses up nothing. That includes `accuse: second wary`, and `"accuse second wary"` with its quotes. The silence about nails comes first. In an ordinary meeting, `accuse` isn't understood.
- The minutes list the rulings in order, under the tiles.
- After twelve jolts, the carpenter names both habits. An adjourned meeting keeps them secret.
- When others win, the verdict stops at "There will be other earthquakes."
