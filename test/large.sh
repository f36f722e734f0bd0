#!/bin/sh
# Sends a bulletin far larger than any mountain's through the built program, $PROGRAM.
set -eu

status() { "$PROGRAM" status --at 2027-01-06T09:00:00Z; }
count() { awk -v status="$1" '$2 == status { n++ } END { print n + 0 }' board; }

awk 'BEGIN { for (n = 1; n <= 200000; n++) print (n % 4 ? "open" : "closed"), "Run", n }' > runs.txt
"$PROGRAM" encode --sequence 9223372036854775807 --expires 9999-12-31T23:59:59Z runs.txt > parts
awk 'length > 160 { exit 1 }' parts

# Out of order and repeated.
sort -r parts parts | status > board
[ "$(count open) $(count closed) $(count unknown)" = "150000 50000 0" ]

# Losing the last part leaves only the closures.
sed '$d' parts | status > board 2> err
[ "$(count open) $(count closed)" = "0 50000" ]
grep -q 'is incomplete: missing' err

# An older bulletin keeps runs open, and the rows of those in the lost part say what's missing.
"$PROGRAM" encode --sequence 1 --expires 9999-12-31T23:59:59Z runs.txt > older
sed '$d' parts | cat older - | status > board 2> err
[ "$(count open) $(count closed)" = "150000 50000" ]
lost=$(tail -n 1 parts | awk '{ print NF - 6 }')
[ "$(grep -c ', but bulletin 9223372036854775807 is incomplete$' board)" -eq "$lost" ]

# An update that closes half of the runs leaves the others as they were.
update() { "$PROGRAM" encode --update --sequence "$1" --expires 9999-12-31T23:59:59Z; }
sed -n '1,100000s/^[a-z]*/closed/p' runs.txt | update 2 > closures
cat closures older | status > board 2> err
[ "$(count open) $(count closed) $(count unknown)" = "75000 125000 0" ]
[ "$(grep -c ' update 2 expires ' board)" -eq 100000 ]
[ ! -s err ]

# If it's lost, the next update shows that it's missing, on every older open row.
echo 'open Run 4' | update 3 | cat older - | status > board 2> err
[ "$(count open) $(count closed)" = "150001 49999" ]
[ "$(grep -c ', but bulletin 2 is missing$' board)" -eq 150000 ]
[ "$(cat err)" = "piste: bulletin 2 is missing" ]

# Each misspelled name in an update is warned of.
sed 's/Run/Rum/' runs.txt | update 2 | cat older - | status > board 2> err
[ "$(grep -c "^piste: rum-[0-9]* isn't in bulletin 1\$" err)" -eq 200000 ]

# Pruning drops repeats, and an expired bulletin if a higher full one is complete.
prune() { "$PROGRAM" prune --at 2027-01-06T09:00:00Z; }
"$PROGRAM" encode --sequence 2 --expires 2027-01-06T09:00:00Z runs.txt > expired
cat expired parts parts | prune > pruned
cmp pruned parts
cat older expired older | prune > pruned
cat older expired | cmp pruned -

# A number that two large bulletins share is warned of once.
cat expired closures older | status > board 2> err
[ "$(cat err)" = "piste: more than one bulletin is numbered 2" ]

# All on one line, with nothing between them.
tr -d '\n' < parts | status > board 2> err
[ "$(count open) $(count closed) $(count unknown)" = "150000 50000 0" ]
[ ! -s err ]

# The same, in the midst of 40 MB that looks like the starts and ends of parts.
code=0
decoys() { yes "$1" | head -c 20000000; }
{ decoys 'PS1 00000000 00000000'; cat parts; decoys P; } | tr -d '\n' | status > board 2> err || code=$?
[ "$code" = 1 ]
[ "$(count open) $(count closed) $(count unknown)" = "150000 50000 0" ]
[ "$(cat err)" = "piste: line 1 is partly rejected: some of it isn't a valid part" ]

# A 20 MB line and a flood of damaged parts are each reported, and hide nothing.
code=0
{ head -c 20000000 /dev/zero; echo; sed 's/run/rum/' parts; cat parts; } | status > board 2> err || code=$?
[ "$code" = 1 ]
[ "$(count open) $(count closed) $(count unknown)" = "150000 50000 0" ]
[ "$(grep -c 'is rejected' err)" -eq "$(($(wc -l < parts) + 1))" ]
