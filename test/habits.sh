#!/bin/sh
# Watches a real process that follows each habit, and expects that habit alone to fit best, and well.
set -eu
collector="$(dirname "$0")/collector.py"

check() {
  python3 "$collector" "$1" "$1" 60 &
  pid=$!
  trap 'kill $pid' EXIT
  until [ -s "$1/weather.dat" ]; do sleep 0.05; done
  "$PROGRAM" watch $pid --for 5s --only '*.dat' > "$1.report"
  grep -q "^Best fit: $2 (" "$1.report" || { cat "$1.report"; exit 1; }
  if grep -q "poor fit" "$1.report"; then cat "$1.report"; exit 1; fi
  grep -q "^Left waiting.*$3" "$1.report" || { cat "$1.report"; exit 1; }
}

(check turns 'taking turns' nobody)
(check batches 'taking turns' '')  # Its waits are too near the line to say who's late.
(check refills 'taking turns' '')
(check drain 'draining one file' dome.dat)
(check first 'favoring the first' weather.dat)
(check last 'favoring the last' camera.dat)
(check fullest 'favoring the fullest' dome.dat)
