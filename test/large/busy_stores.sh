# A store only needs a record once it has two sales, and each has 10,000.
. "$(dirname "$0")/../large_inputs.sh"
write_sales_at_few_stores
cat > busy.rules <<'END'
rule "busy stores exist"
  for a in sales, b in sales where a.store = b.store and a.id != b.id
  then some t in stores with t.code = a.store
END
timeout 20 "$PROGRAM" busy.rules sales.csv stores.csv --out busy > summary
grep -qx '20 placeholders created' summary
