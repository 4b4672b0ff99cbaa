# Notes

## Open questions
- **Which path loss?** The spec says only "path loss", and gives no terrain. The screen uses free-space loss along the straight line between two antennas, even beyond the horizon. So it reports hops that terrain would protect, and a planner has to clear those with a path profile.
- **Does polarization count?** The spec's hops have none, so every pair is taken as co-polarized. Two rows for the two polarizations of one path are screened against each other.
- **Which file formats?** The spec names none, so the hops are a CSV file and each pattern is a small text file.
- **What if a pattern file crashes Python every time?** Reloading can't mend it. The screen sets that model aside, judges all the other pairs, and lists the receivers that it couldn't finish.

## Rules that always hold
1. An off-axis angle is between 0 and 180 degrees.
2. It makes no difference which end of a hop is listed first.
3. Interferers are summed as powers, so adding one never lowers the total.
4. Discrimination is never negative, so no antenna has more gain off its axis than on it.
5. A receiver is screened against every transmitter on an overlapping channel, but never against its own hop's.
6. A crash in Python loses no pair that was already judged, and counts none twice.
7. A receiver is never called clear while one of its pairs is unjudged.
