#!/bin/sh
# Runs nodes that ask again, in the largest cluster and with the shortest and longest retries.
set -eu

expect_right() {
  "$PROGRAM" --quiet "$@" > out
  grep -qF 'No node claimed an interval that missed the true time.' out
}

worst_clocks='--drift 500000 --drift-limit 500000'
century=876000h

expect_right --retry 500ms --nodes 1000 --servers 1000 --duration 2s --loss 30 --lie 1-100=20ms
grep -q '^1000 .* 1/1 ' out

expect_right $worst_clocks --retry 1us --duration 20ms --poll 2us --wait 2us --delay 1us --margin 0s \
  --crash-every 10us --downtime 0s
expect_right $worst_clocks --retry 875999h --nodes 200 --duration $century --poll $century \
  --wait $century --delay 100000h --late-delay $century --margin $century --crash-every $century
