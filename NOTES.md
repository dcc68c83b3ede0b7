# Notes

## Open questions about the spec
- **Is the `>` in the minutes part of a move?** Here it isn't, since it only marks who spoke first. So `L4!` can be typed back, and `>L4!` is refused.

## Rules that must always hold
1. Tiles only change hands: the total never changes, and nobody owes tiles that they don't have.
2. The crowded side loses its bids to those who swung against it, and a winner who told the truth always gets extra.
3. Nobody can peek at my lean.
4. Every floor keeps its habit, and the minutes hold all that I need to work out its lean.
5. The sway that I'm told about is the one that the leans made.
6. The pagoda always survives, and the engineer always praises its cooperation.
7. Nails are never discussed.
8. Nobody is named a winner, or said to tie, unless all twelve jolts were played.
9. Any side and bid that the game prints can be typed back just as printed, and is played as that side and bid.
10. The same seed and the same moves give the same game as before, however I spell the moves.

## Other rules that a player would notice
The first four give the habits away.
- The ground floor lies after every jolt in which it lost tiles, in the very next one, and at no other time.
- The second floor lies exactly when it sounds confident.
- The fourth floor announces the side that fewer have named so far in this jolt, or either side at a tie, and leans to the side that fewer of all five named.
- The top floor announces the side of the last confident speaker, even from an earlier jolt, and leans with the last one that it heard before the jolt. It copies the announced side alone, and neither the bid nor the lean. It never sounds confident itself. Until somebody has, it picks a side and keeps its word.
- The ground floor speaks first in the first jolt, and the first word then moves up a floor each time. Turns go up the building and round to the ground.
- When all five lean the same way, no tile moves, and the ground floor doesn't count it as a loss.
- The losers pay the extra for honesty, on top of their bids.
- Two winners split the losers' bids in proportion to their own. The smaller share is rounded down, but is at least one tile. Between equal bids, an odd tile goes to the lower floor.
- The building sways an inch for each lean that no opposite lean cancels.
- Quitting, or the end of the input, drops the unfinished jolt with its bids. The engineer still visits, the tiles are counted, and the exit code is 0. Input that can't be read ends the meeting in the same way, but with an error message and exit code 2.
- A meeting that stops before its twelfth jolt is settled, in any of those ways, has no winner. The final count still gives places, and the last line is "The meeting stands adjourned after N of 12 jolts. Nobody wins.", where N jolts were settled.
- Ctrl-C stops the program at once, with no ending.
- An announcement is a side, an optional comma, the bid, an optional `tile` or `tiles` (either, with any bid) and one optional `!`. They come in that order, in any case, with or without spaces between. Only the bid makes it confident, so `LEFT, 2 tiles!` is just `left 2`.
- Such a line with a bid outside 1 to 5 gets the reply that `left 6` gets. At the lean, whatever its bid, it gets "Bidding has closed".
- A line may be of any length.
- A line that isn't understood costs nothing, and the question is asked again. A line with a word that begins with "nail" gets only a silence.
- The silence about nails covers only the meeting. An unknown option such as `--nails` is named in its error message, like any other.
- Floors that finish with the same number of tiles share a place.
