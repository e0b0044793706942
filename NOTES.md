# Notes

## Open questions about the spec
- **How much better is "improves"?** A pair has to lower the worst reflection by more than 0.001, the last digit that's printed. With no margin, rounding alone could recommend two parts that cancel each other. The cost falls on very short antennas: for 2 − j2000 ohms at 3.5 MHz, 1 pF and 68 µH would take the SWR from 40,025 to 1,953, and aren't offered. A margin on the power delivered would offer them.
- **Are the parts ideal?** The spec gives a part nothing but its value, so they're taken to have no loss, tolerance or self-resonance.
- **May a single part be offered?** The spec says pairs, so it never is, even where it would beat every pair. With only 150 nH in stock, 50 − j94 ohms at 100 MHz gets a pair that reflects 0.256, where one coil would reflect almost nothing.
- **May a pair use one value twice?** Yes. The stock list gives values, and not counts.
- **Should a measurement at 0 Hz be allowed?** A simulated sweep may start there. The whole file is refused, with the line's number, even if the band is far away. The alternative is to skip that line with a warning.
- **Should a last line with no line end get a warning?** It's read as it is, since hand-written files often end that way. So a sweep that's cut off inside its last number can give a wrong figure, with no warning.
- **Should one noisy reading stop the search?** A single reflection of 1.001 in the band means that no pair is offered, since none could bring it below 1. The alternative is to match the rest of the band.
- **Should a thinly measured band get a warning?** If it lies inside the sweep, it gets none, even with just one measurement. The report only gives the count.

## Rules that must always hold
1. I'm only told to fit values that are on my stock list, and they're printed without rounding.
2. A pair is judged by its worst reflection at any measured frequency in my band. Both edges count, and nothing outside them does.
3. I'm never offered a pair that doesn't improve on my bare antenna.
4. No other pair from my stock would do better, and if one would help, I'm offered one.
5. The chart tells the truth: each part's arc follows its circle, and the two lead from the bare sweep to the matched one.
6. Grid lines stop before they merge.
7. A file that can't be understood is refused, and never guessed at.

## Other rules
- If pairs tie, series comes before parallel, and then the value that's listed first. The part at the antenna is compared first. Rounding can decide between pairs that only tie on paper.
- The arcs are drawn at the measurement nearest the middle of those in the band.
- A grid label is rounded to two places, or to as many more as it takes to keep four digits.
- A band that reaches past the sweep is judged on what was measured, with a warning.
- A reflection above 1 gets a warning. One of 1 or more in the band, to within 1e-12, means that no pair is offered.
- A point with a reflection above 1.05 isn't drawn, and leaves a break in its trace.
- Measurements may come in any order, and if a frequency is repeated, each one counts.
- In either file, a line ends with any of Unicode's line breaks: LF, CR LF, CR, VT, FF, NEL, or the line or paragraph separator.
- A sweep needs exactly one option line, before its data. An empty sweep or stock list is refused.
- Frequencies, values and the reference impedance have to be from 1e-18 to 1e18, and a reflection at most 1e18, so that the arithmetic can't overflow. So a measurement at 0 Hz is refused.
- `--out` may not name an input file.
- An option may only be given once, so a run has one stock list and one band.
