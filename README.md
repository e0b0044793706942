# smith

`smith` is a command that helps you match an antenna to a radio, with parts that you already have.
You give it the antenna's measured sweep, a list of your coils and capacitors, and a band of
frequencies. It tells you which two parts to fit, and draws the result on a Smith chart, as an SVG.

An antenna that's poorly matched sends some of the radio's signal back. The *reflection* is the size
of the wave that comes back, as a share of the one that was sent. So 0 is a perfect match, and 1
means that the antenna takes no power. A *Smith chart* is a round map of reflections, with 0 at its
center and 1 on its rim, and a curved grid that gives the impedance at each point. A sweep makes a
trace on it, and good parts move the band's stretch of that trace toward the center.

## Running it
The program calls itself `smith` in its help and its messages, but `stet build` writes it as
`tmp/main`. Run these two commands in the project's folder:

    stet build
    tmp/main examples/antenna.s1p --stock examples/stock.txt --band 850-886MHz --out tmp/chart.svg

The second prints this report on standard error:

    Band:    850 MHz - 886 MHz, 19 measurements
    Bare:    worst reflection 0.597 at 850 MHz (SWR 3.96, return loss 4.5 dB)
    Matched: worst reflection 0.243 at 850 MHz (SWR 1.64, return loss 12.3 dB)
    From the antenna, fit 5.6 nH in series, then 5.6 pF in parallel.

`Bare:` is the antenna by itself, and `Matched:` is with the two parts fitted. The standing wave
ratio (SWR) and the return loss are other ways to state the same reflection. Open tmp/chart.svg in a
browser to see the sweep before and after, the arc that each part moves it along, and the circuit to
build. Without `--out`, the SVG goes to standard output. `--out` may not name an input file.

Every two values are tried in both orders, with each in series or in parallel. The best pair is
offered if it lowers the band's worst reflection by more than 0.001, even where less would help a
very short antenna. If none does, the report says so, and the chart shows the bare sweep. The parts
are taken to have no loss or self-resonance, so measure again once they're fitted.

The exit code is 0 if a chart was made, with or without a pair. It's 1 for a fault in a file or a
band with no measurements, 2 for a wrong option or a file that can't be read, and 3 if the chart
can't be written.

### What you give it
- **The sweep** is a one-port Touchstone file (.s1p, version 1), which is what network analyzers
  save. It has S, Z or Y data as RI, MA or DB, and its reference impedance is the chart's center. Z
  and Y data are always read as relative to that, and never as plain ohms or siemens. So with `R 50`,
  write 25 ohms as 0.5. Measurements at 0 Hz are skipped.
- **The stock list** has values such as `4.7nH` or `10 pF`, with commas or line ends between them.
  The prefixes are f, p, n, u (or µ) and m, and `#` starts a comment. A value with no prefix is
  refused if it's 0.001 H or F or more, since it could be a part's code, such as `101F` for 100 pF.
  A smaller one, such as `5.6e-12F`, needs none.
- **The band** is written as `850-886MHz` or `900MHz-1.1GHz`.

Make sure that both files are whole. The last line needs no line end, so one that's been cut off may
be read with no warning. A sweep can lose the last digits of a number that way. A stock list can lose
a tolerance, so that `5.6pF ±20%` is read as an exact `5.6pF`.

Every frequency, in the sweep, `--band` and `--span`, is taken to the nearest 12 significant digits,
so a script's `950.0000000000001` is judged, counted and printed as 950. Parts' values keep every
digit.

### Warnings
The report and the chart both warn of these things, none of which changes the exit code:
- The band reaches past the sweep.
- Some measurements have a reflection above 1.
- The band has some width, but fewer than five different measured frequencies.
- The band has five or more, but its longest gap takes more than a third of it. A gap runs from one
  measured frequency to the next, cut to the band's edges. Anything past the sweep's ends is no gap.
- Some measurements were skipped at 0 Hz.

### Tolerances
A stock entry may end with `±` or `+/-`, and then a percentage or an amount in the part's own unit,
as in `10nH ±5%, 2.2 nH +/- 0.1 nH, 1.8pF±100fF`. `--tolerance 5%` applies to every entry that has
none of its own. A part with no tolerance, or one of zero, is exact.

A part's *limits* are its marked value minus and plus its tolerance. A pair's *judged figure* is its
worst reflection in the band, with each part at either limit, and that's what pairs are compared by.
`Matched:` is at the marked values, and unless both parts are exact, the judged figure follows it.
With `--tolerance 10%`, the report above ends:

    Matched: worst reflection 0.279 at 886 MHz (SWR 1.77, return loss 11.1 dB)
    Limits:  worst reflection 0.312 at 886 MHz (SWR 1.91, return loss 10.1 dB), part 1 high, part 2 high
    From the antenna, fit 15 pF ±10% in series, then 6.8 nH ±10% in parallel.

The chart then adds a faint trace of the band for each combination of limits, and a dotted circle at
the judged figure. If only exact parts would help, the report says so, and offers no pair.

### Leaving out the far ends
`--span` is written as the band is, and leaves out the measurements outside it. Those on its edges
stay. Both sweeps are drawn only through what stays, and only that counts toward the warning of a
reflection above 1. If anything was left out, the report and the chart's panel both say how many.
With `--span 800-900MHz`, the report above begins:

    Band:    850 MHz - 886 MHz, 19 measurements
    Span:    800 MHz - 900 MHz, 60 measurements left out

The band's measurements always stay, even outside the span, so a span never changes which pair is
offered. The whole file still has to be readable, and still decides whether the band reaches past
the sweep. A span may reach past the sweep, with no warning.

## What's proved
`stet prove` shows that these hold in every run that succeeds. They take the input as it was read,
and the reflections as the program computes them.
- An offered pair is from the stock list. Its judged figure covers exactly the measurements in the
  band, and beats the bare antenna by more than 0.001. No other stocked pair's is lower.
- If any stocked pair would beat the bare antenna by that much, one is offered, unless the antenna
  reflects all its power somewhere in the band. A span plays no part in the choice.
- The report names that pair in order, or says that there's none. `Bare:`, `Matched:` and `Limits:`
  each give the right reflection to three places, and say where it occurs.
- `Span:` appears exactly when measurements were left out, and has their count.
- The report warns of a band that has some width but fewer than five frequencies. With five or more,
  it names a gap if any is found to take over a third of the band.
- The output is written once, to `--out` if that's given. No other file is written, and `--out` is
  first checked to be neither input.

## What's only tested
`stet test --scripts` checks the rest, much of it against a separate model of the circuit. The tests
that run the whole command are in src/main.tests and, by subject, in src/runs.
- **The input.** The tests cover reading the files and the options, rounding frequencies, working
  out each part's limits, and that good input makes a run succeed.
- **The physics.** They cover the formulas, and that no values between the limits reflect more than
  the judged figure. The argument for that is beside `Corner` in src/network.stet.
- **The rest of the report.** They cover the `Band:` line, the SWR, the return loss, the reason for
  offering no pair, ties, the lengths of gaps, the other warnings, that no warning comes without
  cause, and how values and frequencies are spelled.
- **The whole picture.** They read back the SVG that's written, with its sweeps, arcs, limits, grid,
  circuit and panel.
- **What changes nothing.** They try tolerances of zero, a span that leaves nothing out, a frequency's
  digits past the twelfth, and measurements at 0 Hz, which only add their warning.
- **Size.** They run 100,001 measurements with 1,000 parts, which takes under a second. The search
  grows with the square of the stock list, and 10,000 exact parts took about 4 seconds by hand.

Indexes and ranges that the compiler couldn't prove safe are checked at run time.
