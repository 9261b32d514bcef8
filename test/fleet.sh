#!/bin/sh
# Runs the built program on a fleet of 20,000 units, of which one in ten has a poor link, and checks
# it against the links that the lines were drawn from.
set -eu

echo 'soil 256 16384 50000 30000' > devices
awk 'BEGIN {
  srand(1)
  print "soil erase 256 21000\nsoil erase 1024 81000\nsoil write 256 1324\nsoil write 1024 4396"
  for (i = 0; i < 100; i++) {
    bytes = 256 * 2 ^ (i % 5)
    for (unit = 0; unit < 20000; unit++) {
      hazard = 0.02 + (unit % 10 ? 0.00002 : 0.0008) * bytes
      print "soil/" unit, "link", bytes, (rand() < exp(-hazard) ? "ok" : "lost")
    }
  }
}' > log

"$PROGRAM" --devices devices --patch-bytes 1000000 log > out

awk '
  function check(is_true, what) { if (!is_true) { print "not true: " what; failed = 1 } }
  function chunk(n, per_byte) {
    return exp(0.02 + per_byte * n) * (160 * n + 30000) + 1300 + 20000 * int((n + 255) / 256) + 4 * n
  }
  function update(n, per_byte) {
    rest = 1000000 % n
    return (int(1000000 / n) * chunk(n, per_byte) + (rest ? chunk(rest, per_byte) : 0)) / 1e6
  }
  function true_mean(n) { return 0.9 * update(n, 0.00002) + 0.1 * update(n, 0.0008) }
  $1 ~ /^[0-9]+$/ && (!best || true_mean($2) < best) { best = true_mean($2) }
  $1 ~ /^soil\// {
    check(!seen[$1]++ && $2 == 100 && $3 == "own", $1 " is listed once, with its own lines")
    check(!units || $5 <= previous, $1 " is no slower than the unit above")
    if (!units++) slowest = $5
    if (units <= 2000) poor += $1 ~ /0$/
    previous = $5
    total += $5
  }
  $1 == "winner:" { winner = $2; mean = $8; winner_slowest = $12 }
  END {
    check(units == 20000, "every unit is listed")
    check(poor >= 1980, "the poor links come first")
    check(winner_slowest == slowest, "the slowest time is that of the first unit")
    check((mean - total / units) ^ 2 <= 0.001 ^ 2, "the mean time is the mean of the units")
    check((mean / true_mean(winner) - 1) ^ 2 < 0.01 ^ 2, "the mean time is near the true one")
    check(true_mean(winner) <= best * 1.001, "the winner is as good as the true best")
    exit failed
  }
' out

# The same lines in another order give the same report.
LC_ALL=C sort -r log | "$PROGRAM" --devices devices --patch-bytes 1000000 | diff out -

# A current size of one page only adds the first row's times, and the advice to change.
awk '
  { print }
  $1 == "1" { times = "mean time " $3 " s, slowest time " $5 " s" }
  $1 == "winner:" { print "current: 256 bytes, " times "\nadvice: change to " $2 " bytes" }
' out > advised
"$PROGRAM" --devices devices --patch-bytes 1000000 --current-bytes 256 log | diff advised -
