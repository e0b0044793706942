# Notes

## Open questions about the spec
None.

## Rules that must always hold
1. I'm only told to fit values that are on my stock list, and they're printed without rounding.
2. A pair is judged by its worst reflection at any measured frequency in my band. Both edges count, and nothing outside them does.
3. I'm never offered a pair that doesn't improve on my bare antenna.
4. No other pair from my stock would do better, and if one would help, I'm offered one.
5. The chart tells the truth: each part's arc follows its circle, and the two lead from the bare sweep to the matched one.
6. Grid lines stop before they merge.
7. A file that can't be understood is refused, and never guessed at.
8. Adding measurements at 0 Hz to my sweep changes nothing in the report or the chart, apart from the warning that they were skipped.
9. If my band has any width and was judged on fewer than five different frequencies, both the report and the chart tell me so.

## Other rules
- A pair has to lower the worst reflection by more than 0.001, even where less would help a very short antenna.
- Parts are ideal, with no loss, tolerance or self-resonance.
- A single part is never offered, even where it would beat every pair. A pair may use one value twice.
- If pairs tie, series comes before parallel, and then the value that's listed first. The part at the antenna is compared first. Rounding can decide between pairs that only tie on paper.
- The arcs are drawn at the measurement nearest the middle of those in the band.
- A grid label is rounded to two places, or to as many more as it takes to keep four digits.
- A band that reaches past the sweep is judged on what was measured, with a warning.
- A reflection above 1 gets a warning. One of 1 or more in the band, to within 1e-12, means that no pair is offered, since every measurement there counts.
- A band whose edges differ, and that holds from one to four different measured frequencies, gets a warning with that count, whether or not a pair is offered. A repeated frequency counts once there, though the `Band:` line counts every measurement.
- A measurement whose frequency is written as exactly zero, such as `-0.0` or `0.000E+09`, is skipped, and one warning gives the count. Its line still has to follow the option line and have two numbers, whose values play no part. As on any line, `nan`, `inf` and `1e999` don't count as numbers.
- The warnings come in this order: a band past the sweep, a reflection above 1, a thinly measured band, and measurements at 0 Hz. None changes the exit code. The chart's panel sets each apart from the next, and has room for all four.
- A point with a reflection above 1.05 isn't drawn, and leaves a break in its trace.
- Measurements may come in any order, and if a frequency is repeated, each one counts.
- In either file, a line ends with any of Unicode's line breaks: LF, CR LF, CR, VT, FF, NEL, or the line or paragraph separator.
- A last line with no line end is read as it is, with no warning.
- A sweep needs exactly one option line, before its data. An empty sweep or stock list is refused, and so is a sweep that only has measurements at 0 Hz.
- Frequencies, values and the reference impedance have to be from 1e-18 to 1e18, and a reflection at most 1e18, so that the arithmetic can't overflow. So `--band` can't start at 0, and a measurement at `-1` or `1e-999` is refused with its line's number.
- `--out` may not name an input file.
- An option may only be given once, so a run has one stock list and one band.
