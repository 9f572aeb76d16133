#!/bin/sh
# Runs each command of the built program, $PROGRAM, on far more than a farm would have.
set -eu

cat > farm.txt <<'END'
currency USD
cut HLSO = 65% per lb: headless, shell on
grades HLSO = U/15 16/20 21/25 26/30 31/40 41/70
END

awk 'BEGIN {
  for (i = 1; i <= 20000; i++)
    printf "Buyer %d: HLSO %d/%d 6x1.8kg 10%% glaze USD %d/kg\n", i, i % 70 + 1, i % 70 + 5, i
}' > offers
awk 'BEGIN { for (i = 0; i < 200000; i++) printf "%d.%d\n", 10 + i % 41, i % 10 }' > pond

"$PROGRAM" decode offers > out
test "$(grep -c 'live weight  ' out)" = 20000

"$PROGRAM" rank offers > out
sed -n 2p out | grep -q 'Buyer 20000:'

"$PROGRAM" fit pond > out
grep -q '200000 *100.0%' out
test "$(grep -c '^HLSO .* per lb$' out)" = 6

"$PROGRAM" buyers offers pond > out
test "$(awk '/Buyer/ { sum += $1 } END { print sum }' out)" = 200000

# Each offer that an animal fits gets its maximum, and the rows add up to the harvest.
sed 's/$/ min 1 kg max 3 cartons/' offers > limited
"$PROGRAM" harvest limited pond --kg 999999999 > out
fitting=$(awk -F '[ /]' '$5 >= 14' offers | wc -l)
test "$(grep -c '^ *3  *44.862 .*Buyer' out)" -eq "$fitting"
left=$((999999999000 - fitting * 44862))
test "$(awk '/left over/ { print $1 }' out | tr -d .)" = "$left"

# In pallets of 2, each gets a carton less.
sed 's/$/ pallet 2 cartons/' limited > palleted
"$PROGRAM" harvest palleted pond --kg 999999999 > out
test "$(grep -c '^ *2  *29.908 .*Buyer' out)" -eq "$fitting"
left=$((999999999000 - fitting * 29908))
test "$(awk '/left over/ { print $1 }' out | tr -d .)" = "$left"

# One mistyped weight is found among all the others.
{ cat pond; echo 283; } > mistyped
code=0
"$PROGRAM" harvest offers mistyped --kg 999999999 > out 2> err || code=$?
test "$code" = 2
grep -q 'line 200001: 283 g is more than five times the median' err

# With every other buyer listed, the rest are flagged.
awk 'BEGIN { for (i = 1; i <= 20000; i += 2) printf "buyer Buyer %d\n", i }' >> farm.txt
code=0
"$PROGRAM" rank offers > out || code=$?
test "$code" = 1
sed -n 2p out | grep -q 'Buyer 19999:'
test "$(grep -c "isn't a listed buyer" out)" = 10000
