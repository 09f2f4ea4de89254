#!/bin/sh
set -e
# If the report can't be printed, the exit code is 3, and running again doesn't issue it twice.
if [ ! -c /dev/full ]; then
  echo "there's no /dev/full" > "$SKIP_FILE"
  exit 0
fi

mkdir case
echo '{"min_samples": 1, "markets": {"DE": "Europe"}, "pooling": []}' > case/contract.json
printf 'id,market,month,cost\nC1,DE,2026-01,5.00\n' > case/claims.csv
printf 'part,market,month,status\nP1,DE,2026-01,accepted\n' > case/samples.csv
printf 'part,revision,finding\nP1,1,supplier\n' > case/verdicts.csv

code=0
"$PROGRAM" settle case --after 0 --billed 0 > /dev/full 2> errors || code=$?
test "$code" -eq 3
grep -q '^warranty: the output was lost' errors

code=0
"$PROGRAM" settle case --after 0 --billed 0 2> errors || code=$?
test "$code" -eq 1
grep -q 'kept end at settlement 1 with 5.00 billed$' errors

test "$("$PROGRAM" settle case --after 1 --billed 5)" = "Nothing has changed since settlement 1."
test "$("$PROGRAM" show case 1 | tail -n 1)" = "The supplier pays 5.00."
