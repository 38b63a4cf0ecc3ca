# At each of 20 stores, one sale gives its region to 10,000 others and to a new store.
. "$(dirname "$0")/../large_inputs.sh"
write_sales_at_few_stores
cat > wide.rules <<'END'
rule "sales agree"
  for a in sales, b in sales where a.store = b.store and a.id != b.id then a.region = b.region
rule "stores agree"
  for a in sales, b in stores where a.store = b.code then a.region = b.region
rule "stores exist"
  for a in sales then some b in stores with b.code = a.store
END
"$PROGRAM" wide.rules sales.csv stores.csv --out wide > summary
grep -qx '200,020 cells filled' summary
grep -qx '20 placeholders created' summary
grep -qx '7,S7,R7' wide/repaired/sales.csv
grep -qx 'S7,R7' wide/repaired/stores.csv
