#!/bin/sh
set -e
# Settles a million claims in 6,000 groups with the built program and lists their portions. Then
# it overturns every verdict, and explains that.
claims=${CLAIMS:-1000000}

mkdir case
awk -v claims="$claims" '
  function group(n) { return sprintf("M%d,%d-%02d", n % 50, 2016 + int(n / 600), int(n / 50) % 12 + 1) }
  BEGIN {
    for (n = 0; n < 50; n++) printf "%s\"M%d\": \"R%d\"", n ? ", " : "", n, n % 5 > "markets"

    print "id,market,month,cost" > "case/claims.csv"
    for (n = 0; n < claims; n++) printf "C%d,%s,100.01\n", n, group(n % 6000) > "case/claims.csv"

    # Later groups get fewer samples, so that some have to be pooled.
    samples = 50000
    print "part,market,month,status" > "case/samples.csv"
    print "part,revision,finding" > "case/verdicts.csv"
    for (n = 0; n < samples; n++) {
      printf "P%d,%s,accepted\n", n, group(int(6000 * (n / samples) ^ 3)) > "case/samples.csv"
      printf "P%d,1,%s\n", n, n % 3 ? "carmaker" : "supplier" > "case/verdicts.csv"
      printf "P%d,2,carmaker\n", n > "appeals"
    }
  }'

cat > case/contract.json <<END
{
  "min_samples": 10,
  "markets": {$(cat markets)},
  "pooling": [{"area": "market", "period": "quarter"}, {"area": "region", "period": "year"}]
}
END

"$PROGRAM" settle case --after 0 --billed 0 > first
grep -q 'of its own samples' first
grep -q 'pooled by market and quarter' first
grep -q 'pooled by region and year' first

# The totals, in cents.
grep '^Total' first | tr -d . > totals
read -r _ count cost supplier carmaker < totals
test "$count" -eq "$claims"
test "$cost" -eq $((claims * 10001))
test $((supplier + carmaker)) -eq "$cost"

# Every claim has one row, and each group's rows add up to its line.
"$PROGRAM" portions case > portions
tail -n +2 case/claims.csv | LC_ALL=C sort -t, -k2,2 -k3,3 -k1,1 > sorted
tail -n +2 portions | cut -d, -f1-4 | cmp - sorted
tail -n +2 portions | tr -d . | awk -F, '
  { supplier[$2 " " $3] += $5; carmaker[$2 " " $3] += $6 }
  END { for (group in supplier) print group, supplier[group], carmaker[group] }' | sort > booked
tr -d . < first | awk '/^M/ && NF > 4 { print $1, $2, $5 + 0, $6 + 0 }' | sort | cmp - booked

# With no fault left, the supplier gets back just what it paid, and only once.
cat appeals >> case/verdicts.csv
billed=$(awk '/^Total/ { print $4 }' first)
"$PROGRAM" explain case > previewed
"$PROGRAM" settle case --after 1 --billed "$billed" > second
test "$(tail -n 1 second | tr -d .)" = "The supplier gets back $supplier"
test "$("$PROGRAM" settle case --after 2 --billed 0)" = "Nothing has changed since settlement 2."

"$PROGRAM" show case 1 > shown
cmp first shown

# The whole credit is put down to the verdicts, and every part that blamed the supplier is named.
"$PROGRAM" explain case 2 > explained
sed '1s/Preview of s/S/' previewed | cmp - explained
test "$(grep '^Total' explained | tr -s ' ')" = "Total 0.00 0.00 -$billed 0.00 -$billed"
test "$(grep -c '^Part .* supplier -> .* carmaker$' explained)" -eq 16667
"$PROGRAM" explain case 2 --group 'M0 2016-01' | grep -q '^Part P0: M0 2016-01 supplier -> '

# Losing every row is refused, and preview lists them all.
for name in claims samples verdicts; do
  head -n 1 case/$name.csv > header
  mv header case/$name.csv
done

dropped=$("$PROGRAM" preview case | grep -c '^Dropped ')
test "$dropped" -eq $((claims + 50000))
"$PROGRAM" settle case --after 2 --billed 0 2>&1 | grep -q "^warranty: $dropped dropped"
"$PROGRAM" settle case --after 2 --billed 0 --dropped "$dropped" > third
test "$(head -n 1 third)" = "Settlement 3"
