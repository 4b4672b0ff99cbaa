# Notes

## Open questions
None.

## Rules that always hold
1. An off-axis angle is between 0 and 180 degrees.
2. It makes no difference which end of a hop is listed first.
3. Interferers are summed as powers, so adding one never lowers the total.
4. Discrimination is never negative, so no antenna has more gain off its axis than on it. That holds with any margin, which takes a discrimination down to 0 dB and no further.
5. A receiver is screened against every transmitter on an overlapping channel, but never against its own hop's.
6. A crash in Python loses no pair that was already judged, and counts none twice.
7. A receiver is never called clear while one of its pairs is unjudged.
8. In a hops file that's accepted, every line after the header is either a blank row or exactly one hop, and a plain screen screens that hop. In a proposal, every such line is a blank row or exactly one action, and that action is carried out.
9. No model's name makes the screen read a file outside the patterns folder.
10. A proposal never gets exit code 0 if a plain screen would call some receiver clear before it, but degraded or unknown after.
11. Every degradation in a proposal's report is the one that a plain screen of that region works out for that receiver.
12. A proposal that only withdraws hops, or changes them to what they already are, harms nothing, even with 0 dB allowed.
13. A margin of 0 gives exactly the report that no margin does.
14. A larger margin never lowers any receiver's interference.
15. One margin applies to the whole of a run: at both ends of every pair, and both before and after a proposal. The plain screens of rules 10 and 11 have that margin too.
16. A receiver that an added hop alone would degrade is never called unharmed, whatever else the proposal does. That's the receiver as it is after, with the channel and noise that it then has.
17. A pattern gives the same answers whether its lines end at LF, at CR LF or at a lone CR.

## Other rules
- Degradation is 10 log(1 + I/N), where N is thermal noise at 290 K in the hop's bandwidth, plus its noise figure. Exactly the allowed degradation is clear.
- Path loss is free-space loss along the straight line between two antennas, even beyond the horizon. So the screen reports hops that terrain would protect.
- Every pair is taken as co-polarized. Two rows for the two polarizations of one path are screened against each other.
- A transmitter's power is spread evenly over its channel, and a receiver takes in the part that's inside its own. Channels that only touch don't overlap.
- An antenna points at the other end of its hop, and its pattern is the same all around that axis. Angles are measured in three dimensions, so heights and the Earth's curve count.
- Discrimination is interpolated along a straight line, in decibels, between two rows. The margin comes off that figure, and not off the rows.
- No more power arrives than was sent, however close two antennas are. A transmitter in the very place of another hop's receiver is taken to be on both axes, with no loss.
- A receiver whose judged pairs are already too much is reported as degraded by "at least" that, even if others are unjudged.
- Two crashes in a row on one lookup set its model aside, even if the file is sound and Python was killed both times. Crashes on separate lookups don't add up.
- Each pattern file is read once, at the start, so editing it doesn't affect a screen that's running. Its table is only parsed once a pair needs it, so a fault in a table that no pair needs isn't reported.
- In a pattern, a number too large for a float, such as `1e999`, is malformed too. A byte-order mark at the start of any line is ignored, and isn't part of a number.
- Nothing is saved between runs. If the screen itself is stopped, it has to start again.
- The order of the rows doesn't change the report. Ties go by the hops' names.
- One wrong row refuses the whole hops file. That includes a hop with no transmitter, or with its ends less than a millimeter apart. Blank rows, other columns and spaces around a cell's text are ignored, but a space outside a cell's quotes is refused.
- A hops file's column `action` is reported before any other fault in its header or rows. Like any column's name, it's matched in lower case, so `Action` is just another column.
- A quote that's never closed, and a CR outside quotes with no LF after it, are refused in those words, and not as a line break in a cell.
- Heights are from -1,000 to 100,000 m, powers from -100 to 100 dBm, gains from -100 to 100 dBi, and noise figures from 0 to 100 dB. Frequencies and bandwidths are whole numbers of hertz. Bandwidths are above 0 and up to 3,000 GHz, whatever the frequency.
- If `--allowed`, `--margin` or `--worst` is repeated, its last value is used.
- A proposal needs all of a hops file's columns, even if it only withdraws. A withdrawal's other cells may hold anything but a line break. Actions are in lower case.
- An end that only transmitted before a change, and receives after it, is a new receiver. So is one whose site is renamed.
- A receiver that a proposal removes gets no verdict, and its pairs aren't counted, even before.
- A rise of exactly the allowed degradation doesn't harm a receiver that was degraded already.
- With a proposal, the models of the licensed hops are loaded first, even those of withdrawn hops, and then the proposal's. Unusable ones are listed in the order that they were set aside.
- Each hop's I/N is good to about 16 digits. So if one hop alone already degrades a receiver by more than about 150 dB, rounding can hide a further rise of about 1 dB from that same hop, as from its other end.
