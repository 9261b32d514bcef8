#!/bin/sh
# Runs the built program on a million noisy log lines with 16,384 different lengths, and checks that
# it finds the models that they were drawn from, and a size that's as good as the true best.
set -eu

echo 'soil 256 16384 50000 30000' > devices
awk 'BEGIN {
  srand(1)
  for (i = 0; i < 250000; i++) {
    pages = 1 + i % 64
    printf "soil erase %d %d\n", pages * 256, 15000 + 20000 * pages + 4000 * (rand() - 0.5)
    bytes = 1 + i % 16384
    printf "soil write %d %d\n", bytes, 300 + 4 * bytes + 400 * (rand() - 0.5) + 0.5
    for (j = 0; j < 2; j++) {
      print "soil link", bytes, (rand() < exp(-0.2 - 0.0001 * bytes) ? "ok" : "lost")
    }
  }
  print "soil erase 256 -99999999999"
  print "sea write 256 99999999999"
}' > log

"$PROGRAM" --devices devices --patch-bytes 1000000 log > out 2> err
grep -qxF 'log lines: 1000000 used, 2 rejected (1 negative duration, 1 unknown device, 0 malformed, 0 out of range)' out

awk '
  function check(name, found, truth, tolerance) {
    checked++
    if (found < truth * (1 - tolerance) || found > truth * (1 + tolerance)) {
      print name " is " found ", and should be near " truth
      failed = 1
    }
  }
  function chunk(n) {
    return exp(0.2 + 0.0001 * n) * (160 * n + 30000) + 15300 + 20000 * int((n + 255) / 256) + 4 * n
  }
  function update(n) {
    return (int(1000000 / n) * chunk(n) + (1000000 % n ? chunk(1000000 % n) : 0)) / 1e6
  }
  $1 == "erase:" { check("erase", $2, 15000, 0.01); check("erase per page", $5, 20000, 0.01) }
  $1 == "write:" { check("write", $2, 300, 0.01); check("write per byte", $5, 4, 0.01) }
  $1 == "link:" {
    check("hazard", substr($6, 7) + 0, 0.2, 0.06)
    check("hazard per byte", $8, 0.0001, 0.02)
  }
  $1 ~ /^[0-9]+$/ {
    check("the time for " $2, $4, update($2), 0.02)
    if (!best || update($2) < best) best = update($2)
  }
  $1 == "winner:" { check("the true time of the winner", update($2), best, 0.001) }
  END { exit failed || checked != 6 + 64 + 1 }
' out

# A pipe gives the same report.
cat log | "$PROGRAM" --devices devices --patch-bytes 1000000 2> err | diff out -

# So do the other line endings, which fall across the reader's pieces in a log of this size.
tr '\n' '\r' < log > lone_cr
awk '{ printf "%s\r\n", $0 }' log > cr_lf
for endings in lone_cr cr_lf; do
  "$PROGRAM" --devices devices --patch-bytes 1000000 $endings 2> err | diff out -
  grep -qF 'line 1000002: first line rejected as: unknown device' err
done

# So do the same lines in another order.
LC_ALL=C sort -r log > sorted
"$PROGRAM" --devices devices --patch-bytes 1000000 sorted 2> err | diff out -

# It fails if it can't write its output.
if [ -c /dev/full ]; then
  code=0
  "$PROGRAM" --devices devices --patch-bytes 1000000 log > /dev/full 2> err || code=$?
  [ "$code" = 3 ]
fi
