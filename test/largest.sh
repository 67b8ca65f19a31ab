#!/bin/sh
# Runs the largest cluster, a long run, and the ends of every range through the built program.
set -eu

expect_right() {
  "$PROGRAM" --quiet "$@" > out
  grep -qF 'No node claimed an interval that missed the true time.' out
}

expect_right --nodes 1000 --servers 1000 --duration 2s --lie 1-300=20ms
grep -q '^1000 .* 1/1 ' out

expect_right --duration 720h --crash-every 1h --lie 4-5=30ms

# The worst clocks, with every length at its shortest and then at its longest.
worst_clocks='--drift 500000 --drift-limit 500000'
expect_right $worst_clocks --duration 20ms --poll 1us --wait 1us --delay 0s --margin 0s \
  --crash-every 10us --downtime 0s

century=876000h
expect_right $worst_clocks --nodes 200 --duration $century --poll $century --wait 400000h \
  --delay 100000h --late-delay $century --margin $century --lie 1=-$century --lie 2=$century \
  --crash-every $century --downtime $century
expect_right $worst_clocks --duration $century --poll 8760h --margin $century --outage 1-5@1h..

# A century of daily rounds in holdover has widths that add up to more than 64 bits.
expect_right $worst_clocks --duration $century --poll 24h --margin $century --outage 1-5@240h..

# Patient nodes, in the largest cluster and against the largest lies.
expect_right --patience 1 --nodes 1000 --servers 1000 --duration 18s --lie 1-900@10s..=2s
grep -qF 'Disputes: 1000 refused, 0 stepped.' out

expect_right --patience 0 --duration 720h --crash-every 1h --lie 4-5=30ms
grep -qF 'Disputes: 0 refused, 0 stepped.' out

expect_right $worst_clocks --patience 9223372036854775807 --duration $century --poll 8760h \
  --loss 0 --late 0 --lie 1-5@1h..200000h=-$century --lie 1-5@200000h..400000h=$century
