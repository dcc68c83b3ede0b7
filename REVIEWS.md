# Reviews

## 2027-01-06, of 9c01ce4
**No bug found.**

### What I tried
- 4,000 games through pipes, a question at a time, against a separate model of the rules in README.md and NOTES.md. They were ordinary and rebuilt, whole and left early, with random, best and worst leans, and with accusations repeated at both questions. Turns, leans, payouts, sway, rulings, refusals, minutes, places and verdicts all agreed, ties included. Nobody went below 0 tiles.
- The ticket's 5 cases, the 5 cases that it changed and the other 11 examples. All match byte for byte.
- About 50 odd lines, such as signed and huge bids, stray punctuation, NUL, CR, a byte order mark, other scripts and near misses of `accuse` and "nail". Each was played as meant, or got a reply and the question again.
- The smallest and largest seeds, and bad or repeated options.
- Ctrl-D, Ctrl-C and an arrow key in a terminal, closed or unreadable input, a full output device, the game piped into itself, and 100,000 readings of the minutes (2 s).

### Known gaps, for the owner to decide
1. **A true accusation can be refused, and then pays less.** This is the open question in NOTES.md. The ticket lets a player try again "at the same question or a later one", and the rules in the game say "may try another habit". Only README.md and NOTES.md warn of a limit.
   - With `--seed 169 --habits wary,nervous`, type `accuse second loud` and `accuse fourth loud`. Then type `accuse second wary`, `l5` and `l` in each jolt.
   - The true accusation gets "You cannot spare 8 tiles for a fine" in jolts 1 to 5, though the player holds 84 tiles at first, and never fewer than 60. It's upheld in jolt 6, and pays 7 tiles where the ticket would have paid 12.
   - The reply doesn't say how many tiles are needed, or that trying later may work.
2. **A very long line needs a lot of memory.** NOTES.md allows a line of any length, and README.md excepts running out of memory. One line of 500 MB of NUL bytes took 9 GB and 8 s, and the ending was still printed. No player would type that, but a wrong file piped in could exhaust a small machine.
3. **Ctrl-C gives no ending,** as NOTES.md says. Nor does output that can't be written, which gives an error message and exit code 101. Nothing is lost but the game in hand.
