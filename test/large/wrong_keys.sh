# A list of 20,000 rows about 5,000 stores, with 30% of its cells blank and 1% of them wrong.
awk 'function below(n) { seed = seed * 16807 % 2147483647; return seed % n }
function cell(prefix, luck) {
  luck = below(100)
  return luck < 30 ? "" : prefix (luck == 30 ? below(5000) : store)
}
BEGIN {
  seed = 1
  print "code,name,phone"
  for (i = 0; i < 20000; i++) {
    store = below(5000); code = cell("S"); name = cell("N")
    print code "," name "," cell("P")
  }
}' > stores.csv
cat > keys.rules <<'END'
rule "same code"
  for a in stores, b in stores where a.code = b.code then a.name = b.name and a.phone = b.phone
rule "same phone" for a in stores, b in stores where a.phone = b.phone then a.code = b.code
rule "same name" for a in stores, b in stores where a.name = b.name then a.code = b.code
END
code=0
timeout 60 "$PROGRAM" keys.rules stores.csv --out keys > summary || code=$?
[ "$code" = 1 ]
awk -F, 'function fail(why) { print why ": " $0; failed = 1 }
FNR == 1 { next }
FILENAME ~ /contradictions/ {
  cell = $5 " of stores row " $4
  if (cell in listed) fail("listed twice")
  listed[cell] = $1
  if ($2 == "") blanks++
  next
}
{ cell = $3 " of stores row " $2 }
FILENAME ~ /reasons/ && (cell in listed || $5 in listed) { fail("a listed cell is in a fill") }
FILENAME ~ /unknowns/ {
  if ($5 != (cell in listed ? listed[cell] : "")) fail("the wrong contradiction")
  if ($5 != "") blanks--
}
END { exit failed || blanks != 0 }' keys/contradictions.csv keys/reasons.csv keys/unknowns.csv
