# Reviews

## 2027-01-07, of commit 58664f5
**No bug found.**

Tried, on the built program:
- 500 drawn regions, each with a proposal, against a model written for this review. They had margins from 0 to 20, shared masts, one-way hops, a malformed pattern, and places by the pole and the date line. All agreed but one verdict, which was on the limit to four digits, where the model's longer noise constant tips it.
- The edges of each option, and about 90 odd hops files and proposals: line ends, encodings, quotes, missing, repeated and lookalike columns, and files that are doubled, cut short or piped in.
- Odd model names, links, and patterns that are empty, doubled, cut short, extreme, or deleted during a screen.
- About 500 runs in which Python was killed once, at a drawn moment or as it restarted. Each gave the undisturbed report, except as in 4 below.
- Size. 10,000 hops with a margin took 62 s. 2,000 hops with 1,000 models of 1,800 rows took 20 s, or 112 s with 100 of those malformed.

### For the owner to decide
None of these is against the spec, but each could hurt a planner. 1 to 3 use the example's patterns and these two hops:

    V,28,4,A,0,0,50,dish-0.6m,7000,22,B,0,0.1,50,dish-0.6m,,
    I,28,4,C,0.1,0,50,dish-0.6m,7000,20,D,0.2,0,50,dish-0.6m,,

1. **A margin can let a failing proposal pass.** Propose raising V from 22 to 23 dBm. With no margin, I at D is harmed (0.91 dB before, 1.12 dB after), and the exit code is 1. With `--margin 1` or `--margin 3`, it's degraded already, so it's unharmed and isn't listed, and the exit code is 0. That follows the ticket, but a planner may take a run with a margin for the stricter one, and skip the other.
2. **A lone CR after a comment hides a pattern's next row.** With V at 20 dBm, let dish-0.6m.pat be `GAIN 31\n0 0\n60 36\n# sidelobe\r90 30\n100 54\n180 56\n`. Both receivers are clear, with exit code 0 and no warning. With an LF for that CR, I at D is degraded by 11.55 dB. A hops file with such a CR is refused, but nothing says what ends a pattern's line.
3. **A file that's cut inside its last number is accepted.** Put V last, with its ends swapped and 27 dBm, so that the file ends in `7000,27`. I at D is degraded by 2.41 dB. Cut off the `7` and the line end, and all is clear, with exit code 0. A pattern that ends in `180 5` for `180 56` is accepted too. Only the missing line end shows it.
4. **Some kills from outside aren't survived.** README.md and NOTES.md give the first three.
   - One as Python first starts ends the screen with exit code 2.
   - One as it's handed a file ends the screen with 101. That was 4 of 60 kills while 500 models loaded.
   - Two in a row set a sound model aside, with exit code 3. That left 93,309 of 1,231,608 pairs unjudged.
   - Killing the helper process that starts Python, which is also called `main`, ends the screen with 101 at any point, and every judged pair is lost.
5. **A faulty pattern that no pair needs still gives exit code 0.** A malformed table isn't mentioned at all. A proposal that adds a hop on an empty channel passes even if its model has no file, though the model is listed. Once that hop is licensed, the next proposal on its channel is unknown.
6. **Models `a/b` and `a_b` silently share one pattern,** even if they're different antennas.
7. **Rounding can hide harm to a receiver that's already drowned.** A 25 kHz receiver in the very place of a 40 dBm transmitter is degraded by 168 dB. A proposal that would degrade it by 5.5 dB alone leaves it unharmed.

## 2027-01-07, a second review, of commit 6105ed1
**No bug found.**

Tried, on the release build, where the first review didn't look:
- 200 drawn regions, eight screens at a time. Turning one around the Earth's axis, mirroring it in the equator, or adding 10 dB to every power and noise figure changed no degradation. Undoing a proposal swapped its figures, and the development build gave the same plain reports. 300 tied hops came out in the order of their names.
- How it's started: closed or full standard streams, an empty or misleading environment, low limits on files and stack, one core, through a link, from a deleted folder, and with file names that aren't UTF-8.
- A night's accidents: four signals to the screen and its processes, a hangup under nohup, pausing the screen or Python for 35 s, and replacing out/ before a crash. Each gave the undisturbed report or none, and no process was left. 5 below is the exception.
- About 50 cells as a spreadsheet or a register might write them, such as `7.456E+03`, `NULL`, `2.1W` and a Unicode minus. Each number was read rightly or refused.
- Size. 10,000 hops with 300 models took 56 s and 24 MB, and with 10 models 25 s. 1,000 models that were all malformed took 65 s. A million blank rows, 16,384 columns, a small proposal on 200,000 hops, and naming all of 1.3 million contributors each took under 3 s.

### For the owner to decide
None of these is against the spec, but each could hurt a planner. All use the example's files.

1. **A second `--proposal` silently replaces the first.** Let bad.csv change NEW from 27 to 30 dBm, which harms H1 and gets exit code 1. With `--proposal bad.csv --proposal example/proposal.csv`, the exit code is 0, and nothing says that bad.csv wasn't judged. The report names no file.
2. **A withdrawal can hide a strong newcomer.** Withdraw NEW, and add the hop below. The exit code is 0, and H1 isn't mentioned, though X alone degrades it by 25 dB. As two proposals, one after the other, the same rows harm H1 (0.02 dB before, 24.99 dB after), with exit code 1. That follows the rule for a rise, but the rule was meant to keep old interference from hiding a newcomer.

       add,X,28,4,Westmoor,50.985,-2.100,140,dish-0.6m,7428,17,Far,50.99,-2.05,160,dish-0.6m,,

3. **A frequency in GHz clears a hop.** Write NEW's 7456 as `7.456`. All seven receivers are clear, with exit code 0, where two were degraded by over 25 dB. It passes as a proposal too. The row is accepted though its 28 MHz channel would reach below 0 Hz.
4. **A worse receiver is called relieved.** Change NEW's noise figure from 4 to 50 dB. It's listed as relieved (35.30 dB before, 0.35 dB after), with exit code 0. Its interference is the same, and its threshold is 11 dB worse.
5. **If Python can't restart, sound patterns get the blame.** Move or delete out/ during a screen, and then kill Python once. The exit code is 3, and about 86% of the pairs were left unjudged. The report says of each model that "its pattern failed again after reloading".
6. **The wrong file can pass for a clear region.** A proposal that adds NEW, given in place of the hops file, is screened by itself and gets exit code 0. So does a hops file that has only its header.
