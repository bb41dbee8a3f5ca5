#!/bin/sh
# Tries the built program, $PROGRAM, on a very long log and on output that can't be written.
set -eu

scratch=$(mktemp -d)
trap 'rm -rf "$scratch"' EXIT
cd "$scratch"

cat > plan <<END
assay a
level low mean 10 sd 1
level high mean 50 sd 2
warn 1-2s
reject 1-3s 2-2s R-4s 4-1s 10x 7T
END

# Of 50,000 batches of 10 samples, every hundredth fails. The last five samples are left waiting.
awk 'BEGIN {
  controls = "control a low 10\ncontrol a high 50"
  print controls
  for (batch = 1; batch <= 50000; batch++) {
    for (i = 0; i < 10; i++) print "sample a S" batch "-" i, i
    if (batch % 100 == 0) print "control a low 14\nrecalibrate a"
    print controls
  }
  for (i = 0; i < 5; i++) print "sample a last-" i, i
}' > log

"$PROGRAM" plan log > report
awk '/^    / { rows[title]++; next } { title = $1 }
  END { print rows["Released"], rows["Waiting"], rows["To"], rows["Failed"] }' report > counts
echo "495000 5 5000 500" | diff - counts

cat log | "$PROGRAM" plan | cmp - report

{ code=0; "$PROGRAM" plan log || code=$?; echo "$code" > code; } | head -n 1 > /dev/null
echo 141 | diff - code

# Each of 100,000 lots fails, and the first is still failed when the lab goes back to it.
awk 'BEGIN {
  for (lot = 1; lot <= 100000; lot++) print "lot a L" lot "\ncontrol a low 14"
  print "lot a L1\ncontrol a low 10\ncontrol a high 50"
}' | "$PROGRAM" plan > report
[ "$(head -n 1 report)" = "a (lot L1): stopped" ] || { head -n 1 report; exit 1; }

if [ -w /dev/full ]; then
  code=0
  "$PROGRAM" plan < /dev/null > /dev/full 2> error || code=$?
  [ "$code" = 3 ] || { echo "expected exit code 3, but got $code: $(cat error)"; exit 1; }
fi
