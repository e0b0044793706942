# Reviews

## 2027-01-09, after `--span` (1ccbc7f)
**No bug found.** All of this was tried on the built program:
- 1,500 random runs against a separate model, in every format and unit, with unsorted and repeated
  frequencies, 0 Hz lines, tolerances and spans. The figures, the warnings, the count left out, both
  traces and the arcs' ends all agreed, and no value tried between the limits was worse than judged.
- 4,000 runs with numbers at the ends of their ranges, or stray characters. None panicked or hung,
  and every chart was well formed and had finite numbers.
- Stock entries and spans that only look right, such as `4,7nH`, `4n7`, `±0,5%` and `800-1GHz`.
- Files that were swapped, doubled, cut short, linked, piped or replaced while in use, the chart fed
  back in, a full disk, and `--out` reaching an input through a link or `/dev/stdin`.
- 100,001 measurements with up to 10,000 parts. Evenly stepped and E192 stocks took under 10 seconds.
- Two charts in a browser: one with all four warnings, and one with limits and a span off the band.

### For the owner to decide
None of these breaks SPEC.md, README.md or NOTES.md. The likeliest to hurt comes first.
1. **Five measurements at one end of the band get no warning.** Delete the lines from 860 to 918 MHz
   in examples/antenna.s1p, as a segmented sweep might, and use examples/stock.txt with
   `--band 850-915MHz`. The report promises 0.085 from 6.8 nH and 5.6 pF, with no warning. By the whole
   file, that pair reaches 0.604 in the band, which is worse than the bare antenna's 0.597. Should a
   long unmeasured stretch of the band be warned of?
2. **A stock list that's cut short can lose a tolerance.** With the example sweep and
   `--band 850-886MHz`, `5.6nH ±20%, 5.6pF ±20%` is judged at 0.499. Cut off after `5.6pF`, it's judged
   at 0.413, with that part called exact and no warning. NOTES.md allows a last line with no line end,
   but README.md only names this risk for a sweep. There too, cutting a last `-0.38` to `-0` changed
   the pair with no warning, which you've already accepted.
3. **A span that misses the band gets no warning.** With the example files, `--band 850-886MHz` and
   `--span 1-2GHz`, the report says `1 GHz - 2 GHz, 92 measurements left out`. The band's 19 stay,
   though all are outside that span, and nothing says so. The pair is still right. This is the open
   question in NOTES.md.
4. **Exact parts in tiny, rising steps are slow.** README.md names this, and no real stock is likely
   to look like it. Take test/large.sh's sweep and `--band 800MHz-1GHz`, with 500 coils from 6.002 to
   7 nH and 500 capacitors from 2.0000002 to 2.0001 pF. That took 97 seconds, and about a second or
   less with `--tolerance 2%`.

Two other gaps behave as you've already decided. One reading of 1.001 in the band means that no pair
is offered, and the margin of 0.001 withholds a pair that would help a very short antenna.
