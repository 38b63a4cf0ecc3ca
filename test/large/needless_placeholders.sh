# Each of 50,000 calls needs a store that its sale's store makes needless, along with its staff.
awk 'BEGIN {
  print "store,phone"
  for (i = 0; i < 50000; i++) print "S" i ",P" i
}' > sales.csv
echo code,phone > stores.csv
echo store > staff.csv
cat > calls.rules <<'END'
rule "call" for c in sales then some s in stores with s.phone = c.phone
rule "sale" for c in sales then some s in stores with s.code = c.store
rule "book" for s in stores, c in sales where s.code = c.store then s.phone = c.phone
rule "staff" for s in stores then some p in staff with p.store = s.code
rule "home" for p in staff then some s in stores with s.code = p.store
END
timeout 60 "$PROGRAM" calls.rules sales.csv stores.csv staff.csv --out calls > summary
grep -qx '100,000 placeholders created' summary
grep -qx '0 blanks left, standing for 0 unknowns' summary
