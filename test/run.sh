#!/bin/sh
# Twenty clerks race to refund three creams with the built program, $PROGRAM.
set -eu

echo '{"receipt":"A","date":"2027-01-02","items":[{"product":"cream","price":40,"quantity":3}]}' > sale
echo '{"date":"2027-01-08","items":[{"product":"cream","condition":"opened","reason":"faulty"}]}' > visit
"$PROGRAM" buy ann sale

clerks=
for number in $(seq 20); do
  "$PROGRAM" accept ann visit --slip "S-$number" > "out.$number" &
  clerks="$clerks $!"
done
for clerk in $clerks; do wait "$clerk"; done

test "$(cat out.* | grep -c '^Refund 40.00')" = 3
test "$(cat out.* | grep -c '^Refund 0.00')" = 17
test "$("$PROGRAM" show ann | grep -c refunded)" = 3
