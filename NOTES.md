# Notes

## Open questions about the spec
None.

## Rules that must always hold
1. I'm only told to fit parts that are on my stock list, and their values and tolerances are printed without rounding.
2. A pair is judged by its worst reflection at any measured frequency in my band, with each part at either limit of its tolerance. Both edges count, and nothing outside them does.
3. I'm only offered a pair whose judged figure beats my bare antenna. With its parts anywhere within their tolerances, no measured frequency in the band reflects more than that figure.
4. No other pair from my stock has a better judged figure, and if one is sure to help, I'm offered one.
5. The chart tells the truth: each part's arc follows its circle, and the two lead from the bare sweep to the matched one.
6. Grid lines stop before they merge.
7. A file that can't be understood is refused, and never guessed at.
8. Adding measurements at 0 Hz to my sweep changes nothing in the report or the chart, apart from the warning that they were skipped.
9. If my band has any width, and was judged on fewer than five different frequencies or has a gap that takes more than a third of it, both the report and the chart tell me to sweep more finely.
10. If `--span` leaves any measurement out, both the report and the chart tell me how many. A span that leaves nothing out changes nothing in either.
11. A tolerance of zero changes nothing in the report or the chart.
12. Rewriting a frequency as another that rounds to the same 12 digits changes nothing in the report or the chart.

## Other rules
These are the ones that neither SPEC.md nor README.md gives.

### Reading the files and the options
- In either file, a line ends with any of Unicode's line breaks: LF, CR LF, CR, VT, FF, NEL, or the line or paragraph separator.
- A sweep needs exactly one option line, before its data. An empty sweep or stock list is refused, and so is a sweep that only has measurements at 0 Hz.
- Measurements may come in any order. If a frequency is repeated, each measurement is judged, and counts in the `Band:` and `Span:` lines.
- A measurement is at 0 Hz if its frequency is written as exactly zero, such as `-0.0` or `0.000E+09`. Its line still has to follow the option line and have two numbers, whose values play no part. As on any line, `nan`, `inf` and `1e999` don't count as numbers.
- A frequency is rounded before its range, or the order of a band's edges, is checked. Exactly halfway goes up. The reference impedance isn't rounded.
- Frequencies, values and the reference impedance have to be from 1e-18 to 1e18, and a reflection at most 1e18, so that the arithmetic can't overflow. So `--band` and `--span` can't start at 0, and a measurement at `-1` or `1e-999` is refused with its line's number.
- The first `-` in `--band` or `--span` ends its low edge, so a low edge with a negative exponent is refused.
- An option may only be given once, so a run has one stock list, one band and at most one span.

### Tolerances
- An entry's own tolerance outranks `--tolerance`, even if it's zero. That option takes only a percentage from 0 to below 100.
- A tolerance's amount needs no prefix, as in `100mH ±0.01H`.
- An entry is refused with its line's number if a limit is outside the range for values, even by `--tolerance`, or if its tolerance is negative, unreadable or in the wrong unit. One that isn't zero, but is too small for a float, such as `1e-999%`, counts as unreadable.
- One value listed with two tolerances is two different parts. The two parts of a pair vary independently, even when one entry is used twice.
- The `Limits:` line says whether each part is `low`, `high` or `exact` at the judged figure. A tie goes to the lowest frequency, and then to low before high, part 1 first.
- The advice and the circuit name each tolerance, with every digit and no needless zeros. A percentage stays one, an amount takes its value's prefix, and an exact part shows none.

### Choosing the pair
- A single part is never offered, even where it would beat every pair. A pair may use one value twice.
- If pairs tie, series comes before parallel, and then the value that's listed first. The part at the antenna is compared first. Rounding can decide between pairs that only tie on paper.
- A reflection of 1 or more in the band, to within 1e-12, means that no pair is offered, since every measurement there counts.

### Warnings and the span
- The warnings come in this order: a band past the sweep, a reflection above 1, a thinly measured band or else a gap, and measurements at 0 Hz. Each comes once, whether or not a pair is offered.
- A band that reaches past the sweep is judged on what was measured. Its warning names that stretch, a gap's names the gap, and each of the others gives a count.
- A thinly measured band's warning counts a repeated frequency once. A gap's compares lengths exactly, in decimal, and a tie goes to the lowest gap. The whole file decides the gaps, whatever the span, but a measurement at 0 Hz starts none.
- A span that cuts into the band, misses it or holds no measurements gets no refusal or warning. Neither the band's measurements nor those at 0 Hz count as left out.

### The chart
- The arcs and the matched sweep are at the marked values. The arcs are drawn at the measurement nearest the middle of those in the band.
- A trace has a break at a point with a reflection above 1.05, which isn't drawn, and where measurements were left out between the span and the band.
- A grid label is rounded to two places, or to as many more as it takes to keep four digits.
- The circuit's labels keep every digit, and stay clear of each other and the antenna. One of more than nine characters, such as a value of six digits, is set smaller.
- With a `Limits:` line, the key names the limits' traces and their circle, and the table has the judged figures. With a `Span:` line, the panel gives the span as well as the count.
- The panel sets each warning apart from the next, and has room for all four. The picture grows taller if its panel needs that.
