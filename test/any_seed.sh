#!/bin/sh
# On a bad network, the built program gives the same agendas for each of 50 seeds. It exits with 2
# for a script that it can't read.
set -eu

cat > script <<'END'
devices ann bob cat
network loss 60 duplicate 20 crash 20 delay 10
ann: create standup from 2027-01-04 weekly mon at 09:00
settle
ann: cancel standup 2027-01-11
ann: move standup 2027-01-25 to 2027-01-27 at 14:00
ann: crash
bob: change standup at 09:30
bob: split standup from 2027-01-18 at 10:00
cat: split standup from 2027-01-25 weekly tue
wait 20
ann: restart
settle
agenda 2027-01-01 2027-01-31
END

echo 'agenda from fri 2027-01-01 to sun 2027-01-31' > expected
for device in ann bob cat; do
  cat >> expected <<END
  $device
    mon 2027-01-04 09:30 standup
    mon 2027-01-11 09:30 standup, canceled by ann
    mon 2027-01-18 10:00 standup
    tue 2027-01-26 10:00 standup
    stranded: mon 2027-01-25 standup, moved to wed 2027-01-27 14:00 by ann
END
done

for seed in $(seq 1 50); do
  "$PROGRAM" script --seed "$seed" > out
  grep -v '^settled' out | diff expected -
done

code=0
echo 'devices' | "$PROGRAM" 2> err || code=$?
test "$code" = 2
grep -q 'line 1: expected' err
