#!/bin/sh
# Tries the built program's journal on a real disk: many writers, damage, and a huge split.
set -eu

receive() { "$PROGRAM" receive "$1" "$2" 1GBq --reference 2020-01-01 --on 2020-01-01 > /dev/null; }

# Expects a command to print no report, and to fail with the storage code and this message.
expect_storage_error() {
  message=$1
  shift
  code=0
  "$PROGRAM" "$@" > out 2> err || code=$?
  if [ "$code" != 3 ] || [ -s out ] || ! grep -qF "$message" err; then
    echo "$*: expected exit code 3 and '$message', but got $code: $(cat out err)"
    exit 1
  fi
}

# Writers that start together all get their turn.
for i in $(seq 20); do receive "S$i" Co-60 & done
wait
[ "$("$PROGRAM" history | wc -l)" -eq 20 ]

# A ledger that was damaged, cut short or lacks its journal isn't reported on or added to.
receive LAST Co-60
at=$(grep -abo LAST ledger/journal.0 | cut -d: -f1)
for copy in changed short partial; do cp -R ledger "$copy"; done
printf l | dd of=changed/journal.0 bs=1 seek="$at" conv=notrunc 2> /dev/null
head -c "$at" ledger/journal.0 > short/journal.0
rm partial/journal.0
for command in activity "dispose S1"; do
  expect_storage_error journal --ledger changed $command --on 2021-01-01
  expect_storage_error "cut short" --ledger short $command --on 2021-01-01
  expect_storage_error journal --ledger partial $command --on 2021-01-01
done

# Without journal.end, a cut can't be told from a crash, so there's a warning instead.
rm short/journal.end
"$PROGRAM" --ledger short history > out 2> err
[ "$(wc -l < out)" -eq 20 ]
grep -qF "warning: short/journal.end is missing" err

# A split into about as many parts as a command line holds changes no total.
receive RADIUM Ra-226
totals() { "$PROGRAM" "$1" --on 2030-01-01 | grep '^all sources' | tr -s ' '; }
{ totals activity; totals sensitivity; } > before
"$PROGRAM" split RADIUM $(seq 50000 | sed 's/.*/R&=&/') --on 2025-01-01 > /dev/null
{ totals activity; totals sensitivity; } > after
[ -s before ]
diff before after

# Nor does one by activities, each of which its part then has.
"$PROGRAM" split RADIUM $(seq 50000 | sed 's/.*/R&=&e-1Bq/') LEFT=rest --on 2025-01-01 \
  --correct activities > /dev/null
{ totals activity; totals sensitivity; } > after
diff before after
"$PROGRAM" activity --on 2025-01-01 > out
[ "$(awk '$2 == "Ra-226" && $1 == "R" sprintf("%.7g", $3 * 10)' out | wc -l)" -eq 50000 ]

# A cut has the log rewrite its lines at the next change, and a cut in those can be got past too.
"$PROGRAM" history > before
cut_last_line() {
  file=$(ls -S ledger/journal.[01] | head -n 1)
  truncate -s "$(grep -abo "$1" "$file" | tail -n 1 | cut -d: -f1)" "$file"
  rm ledger/journal.end
}
receive CUT1 Co-60
receive CUT2 Co-60
for id in CUT2 CUT1; do
  cut_last_line "$id"
  "$PROGRAM" dispose S1 --on 2021-01-01 > out 2> err
done
grep -qF ledger/cut-1 err
"$PROGRAM" history > after
cat before out | cmp - after
