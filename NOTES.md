# Notes

## Open questions about the spec
None.

## Rules that must always hold
1. I'm only told to fit parts that are on my stock list, and their values and tolerances are printed without rounding.
2. A pair is judged by its worst reflection at any measured frequency in my band, with each part at either limit of its tolerance. Both edges count, and nothing outside them does.
3. I'm never offered a pair that doesn't improve on my bare antenna.
4. No other pair from my stock has a better judged figure, and if one is sure to help, I'm offered one.
5. The chart tells the truth: each part's arc follows its circle, and the two lead from the bare sweep to the matched one.
6. Grid lines stop before they merge.
7. A file that can't be understood is refused, and never guessed at.
8. Adding measurements at 0 Hz to my sweep changes nothing in the report or the chart, apart from the warning that they were skipped.
9. If my band has any width and was judged on fewer than five different frequencies, both the report and the chart tell me so.
10. With my parts anywhere within their tolerances, no measured frequency in the band reflects more than the judged figure, which beats my bare antenna.
11. With no tolerance above zero, and nothing left out by `--span`, the report and the chart are exactly as they were before parts had tolerances, apart from rounded frequencies, the warning of a gap, the refusal of a value that needs a prefix, and labels of more than five digits.
12. If `--span` left any measurement out, both the report and the chart tell me how many.
13. Without `--span`, or with one that leaves nothing out, the report and the chart are exactly as they were before there were spans, with the same exceptions as rule 11.
14. Rewriting a frequency as another that rounds to the same 12 digits changes nothing in the report or the chart.
15. If a gap takes more than a third of my band, both the report and the chart tell me to sweep more finely.

## Other rules
- Every frequency, in the sweep, `--band` and `--span`, is rounded as it's read, and every rule here means the rounded one. That includes its range, and the order of a band's edges. Exactly halfway goes up. The reference impedance isn't rounded.
- A pair's judged figure has to be below the bare antenna's worst reflection by more than 0.001, even where less would help a very short antenna.
- Parts are ideal apart from their tolerances, with no loss or self-resonance.
- A part with no tolerance, or one of zero, is exact. An entry's own tolerance, even zero, outranks `--tolerance`, which takes only a percentage from 0 to below 100.
- Only a part's value has to have a prefix from 0.001 up. A tolerance's amount doesn't, as in `100mH ±0.01H`.
- A part's limits are its marked value minus and plus its tolerance. An entry is refused with its line's number if a limit is outside the range for values, even by `--tolerance`, or if its tolerance is negative, unreadable or in the wrong unit.
- A tolerance keeps every digit that it's written with. One that isn't zero, but is too small for a float, such as `1e-999%`, counts as unreadable.
- One value listed with two tolerances is two different parts. The two parts of a pair vary independently, even when one entry is used twice.
- `Matched:`, the arcs and the matched sweep are at the marked values. Unless both parts are exact, a `Limits:` line gives the judged figure, and says whether each part is `low`, `high` or `exact` there. A tie goes to the lowest frequency, and then to low before high, part 1 first.
- The advice and the circuit name each tolerance, with no needless zeros. A percentage stays one, an amount takes its value's prefix, and an exact part shows none.
- If no pair is offered, but one would be were every part exact, the advice says so.
- With a `Limits:` line, the chart has a faint trace of the band for each combination of limits, and its own circle at the judged figure. The key names both, and the table has the judged figures.
- The circuit's labels keep every digit, and stay clear of each other and the antenna. One of more than nine characters, such as a value of six digits, is set smaller.
- A single part is never offered, even where it would beat every pair. A pair may use one value twice.
- If pairs tie, series comes before parallel, and then the value that's listed first. The part at the antenna is compared first. Rounding can decide between pairs that only tie on paper.
- The arcs are drawn at the measurement nearest the middle of those in the band.
- A grid label is rounded to two places, or to as many more as it takes to keep four digits.
- The first `-` in `--band` or `--span` ends its low edge, so that edge can't be written with a negative exponent.
- `--span` is written as `--band` is, and leaves out each measurement that's outside both the span and the band. Those on an edge stay. A span may reach past the sweep, or hold no measurements, with no warning. A bad line is refused even outside it.
- A span that cuts into the band, or misses it, gets no refusal or warning. The band's measurements always stay, and aren't counted as left out.
- If anything was left out, a `Span:` line follows `Band:` with the span and the count, and the panel gives both. A repeated frequency counts each time. Measurements at 0 Hz don't count, and keep their own warning.
- Both sweeps are drawn only through the measurements that stay. If some were left out between the span and the band, the trace has a break there.
- A band that reaches past the sweep is judged on what was measured, with a warning. The whole file decides that, whatever the span.
- A reflection above 1 gets a warning, which counts only the measurements that stay. One of 1 or more in the band, to within 1e-12, means that no pair is offered, since every measurement there counts.
- A band whose edges differ, and that holds from one to four different measured frequencies, gets a warning with that count, whether or not a pair is offered. A repeated frequency counts once there, though the `Band:` line counts every measurement.
- Any other band gets a warning that names its longest gap, if that's more than a third of its width, whether or not a pair is offered. A tie goes to the lowest gap, and lengths are compared exactly, in decimal. The whole file decides, whatever the span, but a measurement at 0 Hz starts no gap.
- A measurement whose frequency is written as exactly zero, such as `-0.0` or `0.000E+09`, is skipped, and one warning gives the count. Its line still has to follow the option line and have two numbers, whose values play no part. As on any line, `nan`, `inf` and `1e999` don't count as numbers.
- The warnings come in this order: a band past the sweep, a reflection above 1, a thinly measured band or else a gap, and measurements at 0 Hz. None changes the exit code. The chart's panel sets each apart from the next, and has room for all four: the picture grows taller if its panel needs that.
- A point with a reflection above 1.05 isn't drawn, and leaves a break in its trace.
- Measurements may come in any order, and if a frequency is repeated, each one counts.
- In either file, a line ends with any of Unicode's line breaks: LF, CR LF, CR, VT, FF, NEL, or the line or paragraph separator.
- A last line with no line end is read as it is, with no warning.
- A sweep needs exactly one option line, before its data. An empty sweep or stock list is refused, and so is a sweep that only has measurements at 0 Hz.
- Frequencies, values and the reference impedance have to be from 1e-18 to 1e18, and a reflection at most 1e18, so that the arithmetic can't overflow. So `--band` and `--span` can't start at 0, and a measurement at `-1` or `1e-999` is refused with its line's number.
- `--out` may not name an input file.
- An option may only be given once, so a run has one stock list, one band and at most one span.
