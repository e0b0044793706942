# Notes

## Open questions about the spec
- **How much better is "improves"?** A pair has to lower the worst reflection by at least 0.001, the last digit that's printed. With no margin, rounding alone could recommend two parts that cancel each other.
- **Are the parts ideal?** The spec gives a part nothing but its value, so they're taken to have no loss, tolerance or self-resonance.
- **May a single part be offered?** The spec says pairs, so it never is, even where it would beat every pair.
- **May a pair use one value twice?** Yes. The stock list gives values, and not counts.

## Rules that must always hold
1. I'm only told to fit values that are on my stock list, and they're printed without rounding.
2. A pair is judged by its worst reflection at any measured frequency in my band. Both edges count, and nothing outside them does.
3. I'm never offered a pair that doesn't improve on my bare antenna.
4. No other pair from my stock would do better, and if one would help, I'm offered one.
5. The chart tells the truth: each part's arc follows its circle, and the two lead from the bare sweep to the matched one.
6. Grid lines stop before they merge.
7. A file that can't be understood is refused, and never guessed at.
