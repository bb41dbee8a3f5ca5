#!/bin/sh
# Tries the built program, $PROGRAM, on very long logs and on output that can't be written.
set -eu

scratch=$(mktemp -d)
trap 'rm -rf "$scratch"' EXIT
cd "$scratch"

cat > plan <<END
assay a
level low mean 10 sd 1
level high mean 50 sd 2
warn 1-2s
reject 1-3s 2-2s R-4s 4-1s 10x 7T
END

# Of 50,000 batches of 10 samples, every hundredth fails. The last five samples are left waiting.
awk 'BEGIN {
  controls = "control a low 10\ncontrol a high 50"
  print controls
  for (batch = 1; batch <= 50000; batch++) {
    for (i = 0; i < 10; i++) print "sample a S" batch "-" i, i
    if (batch % 100 == 0) print "control a low 14\nrecalibrate a"
    print controls
  }
  for (i = 0; i < 5; i++) print "sample a last-" i, i
}' > log

"$PROGRAM" plan log > report
awk '/^    / { rows[title]++; next } { title = $1 }
  END { print rows["Released"], rows["Waiting"], rows["To"], rows["Failed"] }' report > counts
echo "495000 5 5000 500" | diff - counts

cat log | "$PROGRAM" plan | cmp - report

# Without its last byte, the same log gives no report.
code=0
head -c $(($(wc -c < log) - 1)) log | "$PROGRAM" plan > report 2> error || code=$?
[ "$code" = 1 ] && [ ! -s report ] || { echo "a log that's cut off gave exit code $code"; exit 1; }
grep -q "line $(($(wc -l < log))): the log may be cut off" error

{ code=0; "$PROGRAM" plan log || code=$?; echo "$code" > code; } | head -n 1 > /dev/null
echo 141 | diff - code

# Each of 100,000 lots fails, and the first is still failed when the lab goes back to it.
awk 'BEGIN {
  for (lot = 1; lot <= 100000; lot++) print "lot a L" lot "\ncontrol a low 14"
  print "lot a L1\ncontrol a low 10\ncontrol a high 50"
}' | "$PROGRAM" plan > report
[ "$(head -n 1 report)" = "a (lot L1): stopped" ] || { head -n 1 report; exit 1; }

# While 100,000 materials stay on trial, 10,000 others are adopted, then one of 200,000 trials.
awk 'BEGIN {
  controls = "control a low 10\ncontrol a high 50"
  print controls
  for (i = 1; i <= 100000; i++) print "trial a high H" i, 50
  for (material = 1; material <= 10001; material++) {
    count = material <= 10000 ? 20 : 200000
    for (i = 0; i < count; i++) print "trial a low L" material, 9 + 2 * (i % 2)
    print controls "\nadopt a low L" material
  }
}' | "$PROGRAM" plan > report
awk '$1 == "high" && $2 == "H" (kept + 1) && $3 == 1 { kept++ } $1 == "from" { changes++ }
  END { print kept, changes }' report > counts
echo "100000 10001" | diff - counts
tail -n 1 report | tr -s ' ' > last
echo " from control 20005 low mean 10 sd 1.000003 200000 trials of L10001" | diff - last

# Half of 500,000 waiting samples are flagged, and half of those are rerun once the rest are out.
awk 'BEGIN {
  controls = "control a low 10\ncontrol a high 50"
  print controls
  for (i = 0; i < 500000; i++) print "sample a S" i, "first"
  for (i = 0; i < 500000; i += 2) print "flag a S" i, "clot-" i
  print controls
  for (i = 0; i < 500000; i += 4) print "sample a S" i, "second"
  print controls
}' | "$PROGRAM" plan > report
awk '!/^    / { title = $1; next } title == "Released" { released[$2]++ }
  title == "To" && $3 == "flagged:" && $4 == "clot-" substr($1, 2) { flagged++ }
  END { print released["first"], released["second"], flagged }' report > counts
echo "250000 125000 125000" | diff - counts

if [ -w /dev/full ]; then
  code=0
  "$PROGRAM" plan < /dev/null > /dev/full 2> error || code=$?
  [ "$code" = 3 ] || { echo "expected exit code 3, but got $code: $(cat error)"; exit 1; }
fi
