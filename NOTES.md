# Notes

## Open questions about the spec
- **What if all five lean the same way?** Nobody swung against the crowd, so there's nobody to pay. No tile moves, and the ground floor doesn't count it as a loss.
- **Who pays the extra for honesty?** The total can't change, so it comes from the losers, on top of their bids.
- **Does the ground floor lie after every loss?** The spec says "only after". Here it always does, on the very next jolt, so that the habit can be learned.
- **What does the top floor copy?** The side that was announced, since it can't see a lean. It doesn't copy the bid.
- **Does the silence about nails cover the command line?** Here it covers only the meeting. An unknown option such as `--nails` is named in its error message, like any other.
- **Can you win by leaving early?** Here you can: with `--seed 6`, `l2`, `l` and `quit` earn "You win" after one jolt. Quitting at the lean also takes back a bid that was about to be lost. The alternative is to name a winner only after all 12 jolts.
- **Should Ctrl-C bring the ending?** Here it stops the program at once, as it does most programs, with no engineer and no count. The alternative is to treat it as `quit`.
- **May an announcement be typed the way it's printed?** Here `left 3 tiles`, `left, 3` and `LEFT 4!` are refused, with an example of what to type. The alternative is to accept them.

## Rules that must always hold
1. Tiles only change hands: the total never changes, and nobody owes tiles that they don't have.
2. The crowded side loses its bids to those who swung against it, and a winner who told the truth always gets extra.
3. Nobody can peek at my lean.
4. Every floor keeps its habit, and the minutes hold all that I need to work out its lean.
5. The sway that I'm told about is the one that the leans made.
6. The pagoda always survives, and the engineer always praises its cooperation.
7. Nails are never discussed.

## Other rules that a player would notice
The first four give the habits away.
- The ground floor lies exactly when it lost tiles in the jolt before.
- The second floor lies exactly when it sounds confident.
- The fourth floor announces the side that fewer have named so far in this jolt, or either side at a tie, and leans to the side that fewer of all five named.
- The top floor announces the side of the last confident speaker, even from an earlier jolt, and leans with the last one that it heard before the jolt. It never sounds confident itself. Until somebody has, it picks a side and keeps its word.
- The ground floor speaks first in the first jolt, and the first word then moves up a floor each time. Turns go up the building and round to the ground.
- Two winners split the losers' bids in proportion to their own. The smaller share is rounded down, but is at least one tile. Between equal bids, an odd tile goes to the lower floor.
- The building sways an inch for each lean that no opposite lean cancels.
- Quitting, or the end of the input, drops the unfinished jolt with its bids. The engineer still visits, the tiles are counted, and the exit code is 0. Input that can't be read ends the meeting in the same way, but with an error message and exit code 2.
- A line that isn't understood costs nothing, and the question is asked again. A line with a word that begins with "nail" gets only a silence.
- Floors that finish with the same number of tiles share a place.
