# smith

Finds the two stocked coils or capacitors that best match an antenna across a band, and draws a
Smith chart as an SVG: the sweep before and after, each part's arc, and the circuit to build.

    stet build
    tmp/main examples/antenna.s1p --stock examples/stock.txt --band 850-886MHz --out tmp/chart.svg

Without `--out`, the SVG goes to standard output. The report always goes to standard error:

    Band:    850 MHz - 886 MHz, 19 measurements
    Bare:    worst reflection 0.597 at 850 MHz (SWR 3.96, return loss 4.5 dB)
    Matched: worst reflection 0.243 at 850 MHz (SWR 1.64, return loss 12.3 dB)
    From the antenna, fit 5.6 nH in series, then 5.6 pF in parallel.

- **The sweep** is a one-port Touchstone file (.s1p, version 1), with S, Z or Y data as RI, MA or DB.
  Its reference impedance is the chart's center. Z and Y data are relative to it, so with `R 50`,
  25 ohms is written as 0.5. Measurements at 0 Hz are skipped. The last line needs no line end, so a
  sweep that's cut off inside its last number can't be told from a whole one.
- **The stock list** has values such as `4.7nH` or `10 pF`, with commas or line ends between them.
  The prefixes are f, p, n, u (or µ) and m, and `#` starts a comment. A value with no prefix is
  refused if it's 0.001 H or F or more, since it could be a part's code, such as `101F` for 100 pF.
  A smaller one, such as `5.6e-12F`, needs none.
- **The band** is written as `850-886MHz` or `900MHz-1.1GHz`.

Every frequency, in the sweep, `--band` and `--span`, is taken to the nearest 12 significant digits,
so a script's `950.0000000000001` is judged, counted and printed as 950. Parts' values keep every
digit.

Every two values are tried in both orders, with each in series or in parallel. The parts are taken
to be ideal apart from their tolerances, so measure again once they're fitted. If no pair helps, the
report says so, and the chart shows the bare sweep.

The report and the chart both warn of a band that reaches past the sweep, a reflection above 1, a
band that has some width but fewer than five different measured frequencies, and measurements that
were skipped at 0 Hz. With five frequencies or more, they warn of the longest gap, if it takes more
than a third of the band:

    Warning: Nothing was measured between 858 MHz and 915 MHz, so sweep the band more finely.

A gap runs from one measured frequency to the next, cut to the band's edges. Anything past the
sweep's ends is no gap. A warning doesn't change the exit code.

The exit code is 0 if a chart was made, with or without a pair. It's 1 for a fault in a file or a
band with no measurements, 2 for a wrong option or a file that can't be read, and 3 if the chart
can't be written.

## Leaving out the far ends
`--span` is written as the band is, and leaves out the measurements outside it. Those on its edges
stay. Both sweeps are drawn only through what stays, and only that counts toward the warning of a
reflection above 1. If anything was left out, the report and the chart's panel both say how many.
With `--span 800-900MHz`, the report above begins:

    Band:    850 MHz - 886 MHz, 19 measurements
    Span:    800 MHz - 900 MHz, 60 measurements left out

The band's measurements always stay, even outside the span, so a span never changes which pair is
offered. The whole file still has to be readable, and still decides whether the band reaches past
the sweep. A span may reach past the sweep, with no warning.

## Tolerances
A stock entry may end with `±` or `+/-`, and then a percentage or an amount in the part's own unit,
as in `10nH ±5%, 2.2 nH +/- 0.1 nH, 1.8pF±100fF`. `--tolerance 5%` applies to every entry that has
none of its own. A part with no tolerance, or one of zero, is exact.

A pair is judged by its worst reflection in the band, with each part at either limit. No value
between the limits reflects more. `Matched:` is at the marked values, and unless both parts are
exact, the judged figure follows it. With `--tolerance 10%`, the report above ends:

    Matched: worst reflection 0.279 at 886 MHz (SWR 1.77, return loss 11.1 dB)
    Limits:  worst reflection 0.312 at 886 MHz (SWR 1.91, return loss 10.1 dB), part 1 high, part 2 high
    From the antenna, fit 15 pF ±10% in series, then 6.8 nH ±10% in parallel.

The chart then adds a faint trace of the band for each combination of limits, and a dotted circle at
the judged reflection. If only exact parts would help, the report says so, and offers no pair.

## What's proved
These hold for any sweep, band, span and stock list that have been read, at any reference impedance.

Choosing the pair:
- Both parts of an offered pair are on the stock list, with their tolerances.
- A pair's *judged figure* is its worst reflection over exactly the measurements in the band, edges
  included, with each part at either limit. That no value between the limits is worse, even the
  marked one, is only tested.
- An offered pair's judged figure is below the bare antenna's worst reflection, by more than 0.001.
- No other pair from the stock has a lower judged figure.
- If any pair would beat the bare antenna by that margin, one is offered, unless the antenna reflects
  all its power somewhere in the band.
- If no pair would, the search blames the tolerances exactly when one would with exact parts. That
  the report then says so is only tested.
- A span plays no part in choosing the pair or in its figures.

When a run succeeds:
- The report names that pair, in order, or says that there's none.
- `Bare:` and `Matched:` give the worst reflection without the pair and with its marked values. Each
  is rounded to three places, and comes with a frequency in the band where it occurs.
- Unless both parts are exact, `Limits:` gives the judged figure, and a frequency and limits at which
  it occurs.
- If the band's edges differ, and it holds fewer than five different measured frequencies, the report
  has a warning that says how many.
- With five or more, if any gap is found to take over a third of the band, the report has a warning
  that names such a gap. Comparing the lengths, and naming the longest, are only tested.
- `Span:` follows `Band:` exactly when some measurements are outside both the span and the band, and
  it says how many. Those skipped at 0 Hz don't count.
- The output has been written once, to `--out` if that's given. No other file is written, and `--out`
  is first checked to be neither input.

The proofs are about runs that don't panic, and they don't show that good input makes a run succeed.
They leave out three things:
- **The input.** Reading the files and the options is only tested. That includes giving `--tolerance`
  to the parts that have none, and working out each part's limits. It's only proved that a sweep
  that's been read is in order of frequency, and isn't empty.
- **The physics.** The proofs compare the reflections that the program computes. That its formulas
  are right is only tested.
- **The rest of the output.** Nothing in the picture is proved, not even its warnings or its count of
  what was left out. The chart is drawn from the same result as the report, but that it shows that
  result, and is what's written, is only tested. So are the `Band:` line, the SWR, the return loss,
  the reason for offering no pair, the other warnings, and how values, tolerances and frequencies
  are spelled.

## What's only tested
- The circuit's formulas and the arcs, against a separate model and a textbook's example.
- That no values within the tolerances reflect more than the judged figure, against that model. The
  argument for it is beside `Corner` in src/network.stet.
- Reading the two files and the options, working out each part's limits, and printing each value and
  tolerance without rounding.
- That each frequency is taken to its nearest 12 digits, and that rewriting one as another that
  rounds the same changes nothing in the report or the chart.
- Whole runs, against that model, with reference impedances from 1 to 320 ohms. The report's figures,
  both sweeps, the arcs, the limits' traces and circle, the grid's labels and the panel are read back
  from what the command prints.
- That tolerances of zero change nothing, and that two charts of exact parts are byte for byte what
  they were before parts had tolerances.
- That both sweeps and the warning of a reflection above 1 go by the measurements that stay, that the
  panel gives the span and the count, and that a span that leaves nothing out changes nothing in the
  report or the chart.
- That the lines of the drawn grid stay 6 pixels from their neighbors, and end on a crossing line.
- That adding measurements at 0 Hz changes nothing in the report or the chart but their warning.
- The other warnings, and that no other band is called thinly measured or said to have a gap. That
  the panel shows each warning, set apart, and has room for all four.
- How a tie is settled, the frequency of the arcs, and the drawing of the circuit, including that
  its labels stay clear of each other and the antenna.
- Size: 100,001 measurements with 1,000 parts, which take under a second, with tolerances or
  without, even if the values rise or fall in tiny steps. The search grows with the square of the
  stock list, and 10,000 exact parts took about 4 seconds when timed by hand.

Indexes and ranges that the compiler couldn't prove safe are checked at run time.
