# Notes

## Open questions about the spec
- **What if all five lean the same way?** Nobody swung against the crowd, so there's nobody to pay. No tile moves, and the ground floor doesn't count it as a loss.
- **Who pays the extra for honesty?** The total can't change, so it comes from the losers, on top of their bids.
- **Does the ground floor lie after every loss?** The spec says "only after". Here it always does, on the very next jolt, so that the habit can be learned.
- **What does the top floor copy?** The side that was announced, since it can't see a lean. It doesn't copy the bid.

## Rules that must always hold
1. Tiles only change hands: the total never changes, and nobody owes tiles that they don't have.
2. The crowded side loses its bids to those who swung against it, and a winner who told the truth always gets extra.
3. Nobody can peek at my lean.
4. Every floor keeps its habit, and the minutes hold all that I need to work out its lean.
5. The sway that I'm told about is the one that the leans made.
6. The pagoda always survives, and the engineer always praises its cooperation.
7. Nails are never discussed.
