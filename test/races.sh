#!/bin/sh
# Races many runs of the built program, $PROGRAM, for one history.
set -eu

# Twenty clerks race to refund three creams.
echo '{"receipt":"A","date":"2027-01-02","items":[{"product":"cream","price":40,"quantity":3}]}' > sale
echo '{"date":"2027-01-08","items":[{"product":"cream","condition":"opened","reason":"faulty"}]}' > visit
"$PROGRAM" buy ann sale

clerks=
for number in $(seq 20); do
  "$PROGRAM" accept ann visit --slip "S-$number" > "out.$number" &
  clerks="$clerks $!"
done
for clerk in $clerks; do wait "$clerk"; done

test "$(cat out.* | grep -c '^Refund 40.00')" = 3
test "$(cat out.* | grep -c '^Refund 0.00')" = 17
test "$("$PROGRAM" show ann | grep -c refunded)" = 3

# Twenty tills race to spend one slip's 40.00, each on a soap at 15.00.
echo '{"date":"2027-01-08","items":[{"product":"cream","condition":"opened","reason":"unwanted"}]}' > visit
"$PROGRAM" buy bea sale
"$PROGRAM" accept bea visit --slip S-1 > /dev/null

tills=
for number in $(seq 20); do
  printf '{"receipt":"X%s","date":"2027-01-08","slips":["S-1"],"items":[{"product":"soap","price":15}]}' \
    "$number" > "sale.$number"
  { "$PROGRAM" buy bea "sale.$number" || echo "exit $?"; } > "paid.$number" 2>&1 &
  tills="$tills $!"
done
for till in $tills; do wait "$till"; done

test "$(cat paid.* | grep '^Credit' | sort)" = "Credit used 10.00, to pay 5.00, credit left 0.00
Credit used 15.00, to pay 0.00, credit left 10.00
Credit used 15.00, to pay 0.00, credit left 25.00"
test "$(cat paid.* | grep -c '^returns: slip S-1 has nothing left$')" = 17
test "$(cat paid.* | grep -c '^exit 1$')" = 17
test "$("$PROGRAM" show bea | grep -c soap)" = 3

# Twenty tills race to cancel one exchange.
"$PROGRAM" buy cat sale
cp cat before
"$PROGRAM" accept cat visit --slip S-1 > /dev/null

tills=
for number in $(seq 20); do
  { "$PROGRAM" cancel cat --slip S-1 || echo "exit $?"; } > "cancelled.$number" 2>&1 &
  tills="$tills $!"
done
for till in $tills; do wait "$till"; done

test "$(cat cancelled.* | grep '^Cancelled')" = "Cancelled S-1: take back 0.00, credit withdrawn 40.00"
test "$(cat cancelled.* | grep -c "^returns: slip S-1 isn't in this customer's history$")" = 19
test "$(cat cancelled.* | grep -c '^exit 1$')" = 19
cmp cat before
