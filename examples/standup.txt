devices ann bob cat
network loss 30 duplicate 10 crash 5 delay 4

ann: create standup from 2027-01-04 weekly mon at 09:00
settle

# No time passes here, so nobody sees what the others do.
ann: cancel standup 2027-01-11
ann: move standup 2027-01-25 to 2027-01-27 at 14:00
bob: change standup at 09:30
bob: split standup from 2027-01-18 at 10:00
cat: split standup from 2027-01-25 weekly tue

cat: offline
settle
agenda 2027-01-01 2027-01-31

cat: online
settle
agenda 2027-01-01 2027-01-31
