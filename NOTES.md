# Notes

## Open questions
None.

## Rules that always hold
1. An off-axis angle is between 0 and 180 degrees.
2. Neither the order of a hop's ends nor the order of the rows changes the report.
3. Interferers are summed as powers, so adding one never lowers the total.
4. Discrimination is never negative, with any margin, so no antenna has more gain off its axis than on it.
5. A receiver is screened against every transmitter on an overlapping channel, but never against its own hop's. It's never called clear while one of those pairs is unjudged.
6. A crash in Python loses no pair that was already judged, and counts none twice.
7. In a file that's accepted, every line after the header is either a blank row or exactly one hop or action, which is screened or carried out.
8. No model's name makes the screen read a file outside the patterns folder.
9. A pattern gives the same answers, and its messages the same line numbers, whether its lines end at LF, at CR LF or at a lone CR.
10. One margin applies to the whole of a run, before and after a proposal. A larger one never lowers any receiver's interference.
11. A proposal's degradations are those of plain screens of its two regions, with the same margin. It never gets exit code 0 if those would call a receiver clear before it, but degraded or unknown after.
12. A receiver that an added hop alone would degrade, with the channel and noise that it has after, is never called unharmed. A proposal that only withdraws hops, or changes them to what they already are, harms nothing, even with 0 dB allowed.

## Other rules
### Figures
- Noise is thermal noise at 290 K in the hop's bandwidth, plus its noise figure.
- Exactly the allowed degradation is clear, and a rise of exactly that does no harm.
- A transmitter's power is spread evenly over its channel, and a receiver takes in the part that's inside its own. Channels that only touch don't overlap.
- A pattern is the same all around its antenna's axis. Angles are measured in three dimensions, so heights and the Earth's curve count.
- Discrimination is interpolated along a straight line, in decibels, between two rows. The margin comes off that figure, and not off the rows.
- No more power arrives than was sent, however close two antennas are. A transmitter in the very place of another hop's receiver is taken to be on both axes, with no loss.
- Ties in a report go by the hops' names.

### The CSV files
- Blank rows, other columns and spaces around a cell's text are ignored, but a space outside a cell's quotes is refused. A quoted cell may hold commas and doubled quotes.
- A line break (LF or CR) in any cell, even the header's or an unused one, is reported with the line where the first such cell begins.
- A hops file's column `action` is reported before any other fault in it. Like any column's name, it's matched in lower case, so `Action` is just another column.
- A hop with no transmitter, or with its ends less than a millimeter apart, is a wrong row.
- Heights are from -1,000 to 100,000 m, powers from -100 to 100 dBm, and noise figures from 0 to 100 dB. Bandwidths are above 0 and up to 3,000 GHz. Frequencies and bandwidths are whole numbers of hertz.

### Patterns
- A number has an optional sign, the digits 0 to 9 with at most one point, and an optional exponent. Anything else, such as `3,5` or `3_5`, makes the file malformed, and so does a number too large for a float, or a gain outside -100 to 100 dBi. A byte-order mark at the start of any line is ignored.
- Each file is read once, at the start, so editing it doesn't affect a screen that's running.
- A model whose file is a symbolic link out of the folder is set aside. Crashes on separate lookups don't add up against a model.
- Unusable models are listed as the CSV file wrote them, in the order that they were set aside. The licensed hops' models are loaded first, even those of withdrawn hops, and then a proposal's.

### Proposals
- A proposal needs all of a hops file's columns, even if it only withdraws. A withdrawal's other cells may hold anything but a line break.
- A proposal is refused if it has no hops, names a hop twice, adds a licensed hop, changes or withdraws one that isn't licensed, or has any other action, even `Add`. It may withdraw every hop.
- A receiver is the same one before and after if its hop's and its site's names are. So it's new if its site is renamed, or if that end only transmitted before.
- In a rise, an interfering hop is the same one if its name is, so one that's withdrawn and added under another name counts in full.
- A receiver that a proposal removes gets no verdict, and its pairs aren't counted, even before.
