#!/bin/sh
# Runs the built program on inputs that would take hours if it tried every pair of records, or
# looked at every record in every round.
set -eu

# 200,000 sales at 20 stores. Only the last 20 sales have a region, and no store has a record.
awk 'BEGIN {
  print "id,store,region"
  for (i = 0; i < 200000; i++) print i ",S" i % 20 "," (i < 199980 ? "" : "R" i % 20)
}' > sales.csv
echo code,region > stores.csv
cat > wide.rules <<'END'
rule "sales agree"
  for a in sales, b in sales where a.store = b.store and a.id != b.id then a.region = b.region
rule "stores agree"
  for a in sales, b in stores where a.store = b.code then a.region = b.region
rule "stores exist"
  for a in sales then some b in stores with b.code = a.store
END
"$PROGRAM" wide.rules sales.csv stores.csv --out wide > summary
grep -qx '200,020 cells filled' summary
grep -qx '20 placeholders created' summary
grep -qx '7,S7,R7' wide/repaired/sales.csv
grep -qx 'S7,R7' wide/repaired/stores.csv

# The same sales, where a store only needs a record once it has two of them.
cat > busy.rules <<'END'
rule "busy stores exist"
  for a in sales, b in sales where a.store = b.store and a.id != b.id
  then some t in stores with t.code = a.store
END
timeout 20 "$PROGRAM" busy.rules sales.csv stores.csv --out busy > summary
grep -qx '20 placeholders created' summary

# Each fill makes the next one possible, for 100,000 rounds.
awk 'BEGIN {
  print "day,next,price"
  for (i = 0; i <= 100000; i++) print i "," i + 1 "," (i == 0 ? "5" : "")
}' > days.csv
cat > deep.rules <<'END'
rule "a price carries forward"
  for a in days, b in days where a.next = b.day and a.price is known then b.price = a.price
END
"$PROGRAM" deep.rules days.csv --out deep > summary
grep -qx '100,000 cells filled' summary

# 100,000 sales disagree with their store, and half of their refunds are blank. As many again
# disagree with each other, at a store that has no record.
awk 'BEGIN {
  print "id,store,region"
  for (i = 0; i < 200000; i++) print i "," (i % 2 ? "S1,West" : "S2," (i % 4 ? "North" : "South"))
}' > sales.csv
awk 'BEGIN {
  print "sale,region"
  for (i = 1; i < 200000; i += 4) print i ","
}' > refunds.csv
printf 'code,region\nS1,East\n' > stores.csv
cat > needs.rules <<'END'
rule "one region per code"
  for a in stores, b in stores where a.code = b.code then a.region = b.region
rule "every sale has its store"
  for s in sales then some t in stores with t.code = s.store and t.region = s.region
rule "a refund is in its sale's region"
  for r in refunds, s in sales where r.sale = s.id then r.region = s.region
rule "a sale at S2 is in its store's region"
  for s in sales, t in stores where s.store = t.code and t.code = "S2" then s.region = t.region
END
code=0
timeout 60 "$PROGRAM" needs.rules stores.csv sales.csv refunds.csv --out needs > summary || code=$?
[ "$code" = 1 ]
diff - summary <<'END'
1 cell filled
1 placeholder created
50,001 blanks left, standing for 2 unknowns
2 contradictions
  1. "East" (region of stores row 2) against "West" (region of sales row 3 and 99999 more)
  2. "South" (region of sales row 2 and 49999 more) against "North" (region of sales row 4 and 49999 more)
END

# 200,000 sales at 2,000 stores, of which every tenth store has a wrong sale at the till and a wrong
# one on the web. The contradictions leave both rules' conditions unmet.
awk 'BEGIN {
  print "id,store,region,zone,channel"
  for (i = 0; i < 200000; i++) {
    region = i < 4000 && i % 10 == 0 ? "West" : i % 7 || i < 4000 ? "East" : ""
    print i ",S" i % 2000 "," region ",," (int(i / 2000) % 2 ? "till" : "web")
  }
}' > sales.csv
awk 'BEGIN {
  print "code,region"
  for (i = 0; i < 2000; i++) print "S" i ",East"
}' > stores.csv
cat > channels.rules <<'END'
rule "one region per code"
  for a in stores, b in stores where a.code = b.code then a.region = b.region
rule "zone" for s in sales, t in stores where s.store = t.code then s.zone = t.region
rule "till" for s in sales where s.channel = "till" and s.zone is known
  then some t in stores with t.code = s.store and t.region = s.region
rule "web" for s in sales where s.channel = "web" and s.zone is known
  then some t in stores with t.code = s.store and t.region = s.region
END
code=0
timeout 120 "$PROGRAM" channels.rules stores.csv sales.csv --out channels > summary || code=$?
[ "$code" = 1 ]
grep -qx '200 contradictions' summary
[ "$(grep -c ',West,sales,' channels/contradictions.csv)" = 400 ]

# A list of 20,000 rows about 5,000 stores, with 30% of its cells blank and 1% of them wrong.
awk 'function below(n) { seed = seed * 16807 % 2147483647; return seed % n }
function cell(prefix, luck) {
  luck = below(100)
  return luck < 30 ? "" : prefix (luck == 30 ? below(5000) : store)
}
BEGIN {
  seed = 1
  print "code,name,phone"
  for (i = 0; i < 20000; i++) {
    store = below(5000); code = cell("S"); name = cell("N")
    print code "," name "," cell("P")
  }
}' > stores.csv
cat > keys.rules <<'END'
rule "same code"
  for a in stores, b in stores where a.code = b.code then a.name = b.name and a.phone = b.phone
rule "same phone" for a in stores, b in stores where a.phone = b.phone then a.code = b.code
rule "same name" for a in stores, b in stores where a.name = b.name then a.code = b.code
END
code=0
timeout 60 "$PROGRAM" keys.rules stores.csv --out keys > summary || code=$?
[ "$code" = 1 ]
awk -F, 'function fail(why) { print why ": " $0; failed = 1 }
FNR == 1 { next }
FILENAME ~ /contradictions/ {
  cell = $5 " of stores row " $4
  if (cell in listed) fail("listed twice")
  listed[cell] = $1
  if ($2 == "") blanks++
  next
}
{ cell = $3 " of stores row " $2 }
FILENAME ~ /reasons/ && (cell in listed || $5 in listed) { fail("a listed cell is in a fill") }
FILENAME ~ /unknowns/ {
  if ($5 != (cell in listed ? listed[cell] : "")) fail("the wrong contradiction")
  if ($5 != "") blanks--
}
END { exit failed || blanks != 0 }' keys/contradictions.csv keys/reasons.csv keys/unknowns.csv

# 200,000 sales write their stores as 7.0, and one in 500 has its region in the wrong case or with a
# stray space. Each id is a number of its own, and each note is another spelling of one text.
awk 'BEGIN {
  print "id,store,region,note"
  for (i = 0; i < 200000; i++) {
    region = i % 1000 == 3 ? "EAST" : i % 1000 == 504 ? "East " : i % 7 < 2 ? "" : "East"
    note = ""
    for (bit = 1; i % 2 && bit < 200000; bit *= 2) note = note (int(i / bit) % 2 ? "x" : "X")
    print "0" i "," i % 500 ".0," region "," note
  }
}' > sales.csv
awk 'BEGIN {
  print "code,region"
  for (i = 0; i < 500; i++) print i ",east"
}' > stores.csv
cat > groups.rules <<'END'
rule "region" for s in sales, t in stores where s.store = t.code then s.region = t.region
rule "has store" for s in sales then some t in stores with t.code = s.store
rule "note" for s in sales then s.note = "XXXXXXXXXXXXXXXXXX"
compare stores.region, sales.region ignoring case and spaces
compare stores.code, sales.store, sales.id ignoring zeros
compare sales.note ignoring case
END
timeout 30 "$PROGRAM" groups.rules stores.csv sales.csv --out groups > summary
grep -qx '0 placeholders created' summary
grep -qx '0 blanks left, standing for 0 unknowns' summary
grep -qx '014,14.0,East,xXXXXXXXXXXXXXXXXX' groups/repaired/sales.csv
grep -qx '2,EAST,sales,region,200' groups/spellings.csv
[ "$(grep -c ',sales,note,1$' groups/spellings.csv)" = 100000 ]

# The same sales are marked, and a week later repaired again with a new sale at a new store.
timeout 30 "$PROGRAM" groups.rules stores.csv sales.csv --out marked --mark how > marked_summary
diff summary marked_summary
diff groups/reasons.csv marked/reasons.csv
sed 's/,[a-z]*$//' marked/repaired/sales.csv | cmp - groups/repaired/sales.csv
filled=$(grep -c -e ',,' -e ',$' sales.csv)
[ "$(grep -c ',filled$' marked/repaired/sales.csv)" = "$filled" ]
echo '200000,S500,West,,' >> marked/repaired/sales.csv
timeout 30 "$PROGRAM" groups.rules marked/repaired/*.csv --out later --mark how > summary
grep -qx '0 blanks left, standing for 0 unknowns' summary
grep -qx 'S500,West,placeholder' later/repaired/stores.csv
[ "$(grep -c ',filled$' later/repaired/sales.csv)" = $((filled + 1)) ]

# 100,000 sales share a region that turns out to be in dispute, so none gets the first's manager.
awk 'BEGIN {
  print "store,zone,region,manager"
  for (i = 0; i < 100000; i++) print "S1,Z" i % 2 ",," (i == 0 ? "Ann" : "")
}' > sales.csv
printf 'code,area,region\nZ0,North,\nZ1,South,\n' > zones.csv
cat > managers.rules <<'END'
rule "store" for a in sales, b in sales where a.store = b.store then a.region = b.region
rule "manager" for a in sales, b in sales where a.region = b.region then a.manager = b.manager
rule "area" for z in zones then z.region = z.area
rule "zone" for s in sales, z in zones where s.zone = z.code and z.region is known
  then s.region = z.area
END
code=0
timeout 30 "$PROGRAM" managers.rules sales.csv zones.csv --out managers > summary || code=$?
[ "$code" = 1 ]
grep -qx '1 contradiction' summary
cmp sales.csv managers/repaired/sales.csv

# Each of 50,000 calls needs a store that its sale's store makes needless, along with its staff.
awk 'BEGIN {
  print "store,phone"
  for (i = 0; i < 50000; i++) print "S" i ",P" i
}' > sales.csv
echo code,phone > stores.csv
echo store > staff.csv
cat > calls.rules <<'END'
rule "call" for c in sales then some s in stores with s.phone = c.phone
rule "sale" for c in sales then some s in stores with s.code = c.store
rule "book" for s in stores, c in sales where s.code = c.store then s.phone = c.phone
rule "staff" for s in stores then some p in staff with p.store = s.code
rule "home" for p in staff then some s in stores with s.code = p.store
END
timeout 60 "$PROGRAM" calls.rules sales.csv stores.csv staff.csv --out calls > summary
grep -qx '100,000 placeholders created' summary
grep -qx '0 blanks left, standing for 0 unknowns' summary
