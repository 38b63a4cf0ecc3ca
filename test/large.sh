#!/bin/sh
# Runs the built program on inputs that would take hours if it tried every pair of records, or
# looked at every record in every round.
set -eu

# 200,000 sales at 20 stores. Only the last 20 sales have a region, and no store has a record.
awk 'BEGIN {
  print "id,store,region"
  for (i = 0; i < 200000; i++) print i ",S" i % 20 "," (i < 199980 ? "" : "R" i % 20)
}' > sales.csv
echo code,region > stores.csv
cat > wide.rules <<'END'
rule "sales agree"
  for a in sales, b in sales where a.store = b.store and a.id != b.id then a.region = b.region
rule "stores agree"
  for a in sales, b in stores where a.store = b.code then a.region = b.region
rule "stores exist"
  for a in sales then some b in stores with b.code = a.store
END
"$PROGRAM" wide.rules sales.csv stores.csv --out wide > summary
grep -qx '200,020 cells filled' summary
grep -qx '20 placeholders created' summary
grep -qx '7,S7,R7' wide/repaired/sales.csv
grep -qx 'S7,R7' wide/repaired/stores.csv

# Each fill makes the next one possible, for 100,000 rounds.
awk 'BEGIN {
  print "day,next,price"
  for (i = 0; i <= 100000; i++) print i "," i + 1 "," (i == 0 ? "5" : "")
}' > days.csv
cat > deep.rules <<'END'
rule "a price carries forward"
  for a in days, b in days where a.next = b.day and a.price is known then b.price = a.price
END
"$PROGRAM" deep.rules days.csv --out deep > summary
grep -qx '100,000 cells filled' summary
