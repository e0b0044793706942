# Reviews

## 2027-01-09, after `--span` (1ccbc7f)
**No bug found.** All of this was tried on the built program:
- 1,500 random runs against a separate model, in every format and unit, with unsorted and repeated
  frequencies, 0 Hz lines, tolerances and spans. The figures, the warnings, the count left out, both
  traces and the arcs' ends all agreed, and no value tried between the limits was worse than judged.
- 4,000 runs with numbers at the ends of their ranges, or stray characters. None panicked or hung,
  and every chart was well formed and had finite numbers.
- Stock entries and spans that only look right, such as `4,7nH`, `4n7`, `±0,5%` and `800-1GHz`.
- Files that were swapped, doubled, cut short, linked, piped or replaced while in use, the chart fed
  back in, a full disk, and `--out` reaching an input through a link or `/dev/stdin`.
- 100,001 measurements with up to 10,000 parts. Evenly stepped and E192 stocks took under 10 seconds.
- Two charts in a browser: one with all four warnings, and one with limits and a span off the band.

### For the owner to decide
None of these breaks SPEC.md, README.md or NOTES.md. The likeliest to hurt comes first.
1. **Five measurements at one end of the band get no warning.** Delete the lines from 860 to 918 MHz
   in examples/antenna.s1p, as a segmented sweep might, and use examples/stock.txt with
   `--band 850-915MHz`. The report promises 0.085 from 6.8 nH and 5.6 pF, with no warning. By the whole
   file, that pair reaches 0.604 in the band, which is worse than the bare antenna's 0.597. Should a
   long unmeasured stretch of the band be warned of?
2. **A stock list that's cut short can lose a tolerance.** With the example sweep and
   `--band 850-886MHz`, `5.6nH ±20%, 5.6pF ±20%` is judged at 0.499. Cut off after `5.6pF`, it's judged
   at 0.413, with that part called exact and no warning. NOTES.md allows a last line with no line end,
   but README.md only names this risk for a sweep. There too, cutting a last `-0.38` to `-0` changed
   the pair with no warning, which you've already accepted.
3. **A span that misses the band gets no warning.** With the example files, `--band 850-886MHz` and
   `--span 1-2GHz`, the report says `1 GHz - 2 GHz, 92 measurements left out`. The band's 19 stay,
   though all are outside that span, and nothing says so. The pair is still right. This is the open
   question in NOTES.md.
4. **Exact parts in tiny, rising steps are slow.** README.md names this, and no real stock is likely
   to look like it. Take test/large.sh's sweep and `--band 800MHz-1GHz`, with 500 coils from 6.002 to
   7 nH and 500 capacitors from 2.0000002 to 2.0001 pF. That took 97 seconds, and about a second or
   less with `--tolerance 2%`.

Two other gaps behave as you've already decided. One reading of 1.001 in the band means that no pair
is offered, and the margin of 0.001 withholds a pair that would help a very short antenna.

## 2027-01-09, a second look (af11a25)
**No bug found.** This went where the review above didn't, on the built program:
- 400 random charts, measured in a browser for text that's cut off or overlaps. They ran from 137 kHz
  to 28 GHz and from 1 to 2,500 ohms, with long numbers, tolerances, spans and up to four warnings.
  No text was cut off. Apart from case 4 below, only an arc's numbered disc ever met a grid label.
- Sweeps written by hand in the styles of analyzers, solvers and scripts, with tabs, signs, 17 digits,
  reordered options, other encodings, decimal commas and two ports. Also 25 stock lists with quotes,
  other separators, quantities, part codes and odd tolerances. Apart from cases 1 to 3, each was read
  correctly or refused, though RI data that's labeled DB is taken at its word.
- Short, joined and reordered options, odd file names, `--out` through `..` or a dangling link, a
  closed standard output or error, and 20 runs saving to one file at once. No input was overwritten.
- 70 runs of 100,001 measurements, with noisy, looping, flat and nearly total reflections. The stocks
  had about 1,000 to 2,000 parts, and were rising, falling, repeated or measured. Each took under a
  second, with tolerances or without.

### For the owner to decide
None of these breaks SPEC.md, README.md or NOTES.md, and the four cases above are still open. The
likeliest to hurt comes first.
1. **Z data in plain ohms gives a harmful pair, with no warning.** Write examples/antenna.s1p as
   `# MHz Z RI R 50`, in ohms and not divided by 50. With examples/stock.txt and `--band 850-886MHz`,
   the report promises 0.298 from 33 nH in parallel and 1 pF in series. That pair really reaches 0.964,
   where the bare antenna's worst is 0.597. The program follows Touchstone 1, and README.md says so,
   but a file made by hand could easily be in ohms. Should the report say how Z or Y data was scaled?
2. **A script's rounding can drop the band's edge.** In floats, 950 × 0.001 is 0.9500000000000001. Keep only
   the example sweep's multiples of 10 MHz, write 950 as `950.0000000000001`, and use the example
   stock with `--band 900-950MHz`. The report counts 5 measurements and promises 0.212 from 2.7 nH and
   3.9 pF, with no warning. That pair reaches 0.298 at 950 MHz. With a plain `950`, it counts 6, and
   offers 2.2 nH and 3.9 pF at 0.246. Should a frequency that close to an edge count as on it?
3. **A capacitor's code is read as farads.** `101F` is a usual marking for 100 pF ±1%. With the example
   sweep, `--band 850-886MHz` and the stock `5.6nH, 101F`, the advice is to fit `101 F in series`, and
   the figures are for 101 farads. Should a value with no prefix be refused?
4. **Long exact values overlap in the circuit.** A script can write a stock such as
   `6.800000000000001nH, 5.599999999999999pF`. With the example sweep and `--band 850-886MHz`, the two
   labels are printed over each other, though the advice above them can be read. Values of five digits
   fit. NOTES.md only keeps the labels apart when there's a tolerance, and rule 11 forbids changing
   these charts.
