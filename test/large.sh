#!/bin/sh
# Runs the built program on 100,001 measurements and 1,000 parts, which make four million pairs.
set -e

# This antenna is worked out backward from 50 ohms, so that 8.2 nH in series and then 3.3 pF in
# parallel match it perfectly at every frequency.
awk 'BEGIN {
  print "# Hz Z RI R 50"
  for (i = 0; i <= 100000; i++) {
    hertz = 800e6 + 2000 * i
    omega = 6.283185307179586 * hertz
    b = omega * 3.3e-12 * 50
    printf "%d %.9f %.9f\n", hertz, 1 / (1 + b * b), b / (1 + b * b) - omega * 8.2e-9 / 50
  }
}' > antenna.s1p
awk 'BEGIN { for (i = 1; i <= 500; i++) printf "%.1fnH, %.1fpF\n", i / 10, i / 10 }' > stock.txt

"$PROGRAM" antenna.s1p --stock stock.txt --band 800MHz-1GHz --out chart.svg 2> report
cat report
grep -qF '100,001 measurements' report
grep -qF 'Matched: worst reflection 0.000' report
grep -qF 'fit 8.2 nH in series, then 3.3 pF in parallel' report
[ "$(tail -n 1 chart.svg)" = '</svg>' ]

# As many measurements again, all at 0 Hz, change nothing but the warning.
awk '{ print } NR > 1 { print "0 -1 0" }' antenna.s1p > with_zeros.s1p
"$PROGRAM" with_zeros.s1p --stock stock.txt --band 800MHz-1GHz --out chart.svg 2> second_report
echo 'Warning: Skipped 100,001 measurements at 0 Hz.' | cat report - | cmp - second_report

# A span leaves out 25,000 measurements at each end, and nothing if it holds them all.
"$PROGRAM" antenna.s1p --stock stock.txt --band 800MHz-1GHz --span 800MHz-1GHz > whole.svg 2> second_report
"$PROGRAM" antenna.s1p --stock stock.txt --band 800MHz-1GHz | cmp - whole.svg
cmp report second_report
"$PROGRAM" antenna.s1p --stock stock.txt --band 860-876MHz --span 850-950MHz --out chart.svg 2> report
grep -qF 'Span:    850 MHz - 950 MHz, 50,000 measurements left out' report
grep -qF '>50,000 measurements left out<' chart.svg

# With a tolerance on every part, the same pair wins.
"$PROGRAM" antenna.s1p --stock stock.txt --band 800MHz-1GHz --tolerance 1% --out chart.svg 2> report
cat report
grep -qF 'Limits:  worst reflection 0.0' report
grep -qF 'fit 8.2 nH ±1% in series, then 3.3 pF ±1% in parallel' report
[ "$(grep -c "class='corner' d='M[0-9.]*,[0-9.]* L" chart.svg)" = 4 ]

# In this stock, pair after pair is a little better than the last. To try each of those across the
# whole band would take minutes, where this takes about a second.
awk 'BEGIN {
  for (i = 1; i <= 500; i++) printf "%.3fnH ±2%%\n", 6 + i / 500
  for (i = 1; i <= 500; i++) printf "%.5fpF ±0.05pF\n", 2 + i / 50000
}' > rising.txt
timeout 20 "$PROGRAM" antenna.s1p --stock rising.txt --band 800MHz-1GHz --out chart.svg 2> report
cat report
grep -qF 'Limits: ' report

# So it is with exact parts.
awk 'BEGIN {
  for (i = 1; i <= 500; i++) printf "%.3fnH\n", 6 + i / 500
  for (i = 1; i <= 500; i++) printf "%.7fpF\n", 2 + i / 5000000
}' > exact.txt
timeout 20 "$PROGRAM" antenna.s1p --stock exact.txt --band 800MHz-1GHz --out chart.svg 2> report
cat report
grep -qF 'fit 6.26 nH in parallel, then 2.0001 pF in parallel' report

# No way of listing those parts is slow, or changes the pair. That includes listing the best two so
# often that many pairs tie, and having a tolerance on one useless part or on them all.
grep nH exact.txt > coils.rising
grep pF exact.txt > capacitors.rising
for kind in coils capacitors; do tac $kind.rising > $kind.falling; done
yes 6.26nH | head -n 500 > coils.repeated
yes 2.0001pF | head -n 500 > capacitors.repeated

# Two parts in parallel are the same circuit in either order.
expect_quick_match() {
  timeout 20 "$PROGRAM" antenna.s1p --band 800MHz-1GHz --out chart.svg "$@" 2> report &&
    grep -q ' 6\.26 nH [^,]*in parallel' report &&
    grep -q ' 2\.0001 pF [^,]*in parallel' report ||
    { echo "slow or wrong with $lists and $*: $(cat report)"; exit 1; }
}

for coils in coils.*; do
  for capacitors in capacitors.*; do
    for lists in "$coils $capacitors" "$capacitors $coils"; do
      cat $lists > listed.txt
      echo '1fF ±1%' | cat listed.txt - > one_inexact.txt
      expect_quick_match --stock listed.txt
      expect_quick_match --stock one_inexact.txt
      expect_quick_match --stock listed.txt --tolerance 0.000001%
    done
  done
done
