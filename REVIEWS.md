# Reviews

## 2027-01-06, of 9c01ce4
**No bug found.**

### What I tried
- 4,000 games through pipes, a question at a time, against a separate model of the rules in README.md and NOTES.md. They were ordinary and rebuilt, whole and left early, with random, best and worst leans, and with accusations repeated at both questions. Turns, leans, payouts, sway, rulings, refusals, minutes, places and verdicts all agreed, ties included. Nobody went below 0 tiles.
- The ticket's 5 cases, the 5 cases that it changed and the other 11 examples. All match byte for byte.
- About 50 odd lines, such as signed and huge bids, stray punctuation, NUL, CR, a byte order mark, other scripts and near misses of `accuse` and "nail". Each was played as meant, or got a reply and the question again.
- The smallest and largest seeds, and bad or repeated options.
- Ctrl-D, Ctrl-C and an arrow key in a terminal, closed or unreadable input, a full output device, the game piped into itself, and 100,000 readings of the minutes (2 s).

### Known gaps, for the owner to decide
1. **A true accusation can be refused, and then pays less.** This is the open question in NOTES.md. The ticket lets a player try again "at the same question or a later one", and the rules in the game say "may try another habit". Only README.md and NOTES.md warn of a limit.
   - With `--seed 169 --habits wary,nervous`, type `accuse second loud` and `accuse fourth loud`. Then type `accuse second wary`, `l5` and `l` in each jolt.
   - The true accusation gets "You cannot spare 8 tiles for a fine" in jolts 1 to 5, though the player holds 84 tiles at first, and never fewer than 60. It's upheld in jolt 6, and pays 7 tiles where the ticket would have paid 12.
   - The reply doesn't say how many tiles are needed, or that trying later may work.
2. **A very long line needs a lot of memory.** NOTES.md allows a line of any length, and README.md excepts running out of memory. One line of 500 MB of NUL bytes took 9 GB and 8 s, and the ending was still printed. No player would type that, but a wrong file piped in could exhaust a small machine.
3. **Ctrl-C gives no ending,** as NOTES.md says. Nor does output that can't be written, which gives an error message and exit code 101. Nothing is lost but the game in hand.

## 2027-01-06, of cbabbd8
This one looked where the review above didn't. **One small bug found.** It costs no tiles and no turn.

### The bug: curly quotes, dashes and no-break spaces don't end a word
Run `tmp/main --seed 11 --habits wary,nervous`, and type any of these at the first question. A player could get them from pasted text, or from a keyboard that curls quotes.

| Input | Right answer | What the game said |
|-|-|-|
| `“nails”`, `what about…nails?` or `¿nails?` | "There is a long silence. The pillar writes nothing down." | "The pillar cannot minute that. …" |
| `left 3—nails` | The same silence | "The standing orders allow only a side and a number …" |
| `accuse—second wary` or `accuse… second wary` | "Accuse the second or the fourth of a listed habit, …" | "The pillar cannot minute that. …" |
| `accuse second wary`, with a no-break space (U+00A0) after `accuse` | A ruling if that counts as a space, and otherwise the example | "The pillar cannot minute that. …" |

Why: NOTES.md says that a line with a word that begins with "nail" gets only a silence, that any other line whose first word is `accuse` is shown an example, and that "a word ends at anything but a letter". `"nails"`, `left 3--nails` and `accuse-second wary` all get the right answer.

At the lean, `“nails”` and `accuse—second wary` get "Upright is not on the agenda". The question is always asked again, and the game never mentions nails itself.

### What else I tried
- **Whether the words and pictures are true,** in 12,000 rebuilt games, 400 for each pair. The pillar's remarks and the top floor's fitted what had happened, each storey was drawn on the side that it leaned, plurals were right, and no line passed 80 columns. Two-way and three-way ties came up. A five-way tie didn't.
- **Whether the puzzle can be solved.** In those games, the printed play alone fixed both habits before the last jolt 98% of the time. No accusation deduced that way was dismissed. A player who announces at random, but leans and accuses by deduction, wins 80% of games, and at least 48% with every pair. Random play wins 10%.
- **Whether the secret leaks.** Over 20,000 numbers, neither the first jolt's sides, bids and remarks nor the number's last digit predicted the pair. All 20,000 games differed. Of 1,000 meetings started 32 at a time, 998 had different numbers, which is about what chance gives.
- **Awkward input and output.** A whole game came out the same when pasted into a terminal, stopped and resumed, resized, edited with erase keys, sent a byte at a time, split at buffer boundaries, or sent through non-blocking pipes. A file of moves cut at every byte always got its ending. A UTF-16 file is refused line by line.
- **A long sitting.** A million commands took 1 s, and under 30 MB.

I found no new gap for the owner. The three above are still theirs to decide, and I didn't try them again.
