# 100,000 sales disagree with their store, and half of their refunds are blank. As many again
# disagree with each other, at a store that has no record.
awk 'BEGIN {
  print "id,store,region"
  for (i = 0; i < 200000; i++) print i "," (i % 2 ? "S1,West" : "S2," (i % 4 ? "North" : "South"))
}' > sales.csv
awk 'BEGIN {
  print "sale,region"
  for (i = 1; i < 200000; i += 4) print i ","
}' > refunds.csv
printf 'code,region\nS1,East\n' > stores.csv
cat > needs.rules <<'END'
rule "one region per code"
  for a in stores, b in stores where a.code = b.code then a.region = b.region
rule "every sale has its store"
  for s in sales then some t in stores with t.code = s.store and t.region = s.region
rule "a refund is in its sale's region"
  for r in refunds, s in sales where r.sale = s.id then r.region = s.region
rule "a sale at S2 is in its store's region"
  for s in sales, t in stores where s.store = t.code and t.code = "S2" then s.region = t.region
END
code=0
timeout 60 "$PROGRAM" needs.rules stores.csv sales.csv refunds.csv --out needs > summary || code=$?
[ "$code" = 1 ]
diff - summary <<'END'
1 cell filled
1 placeholder created
50,001 blanks left, standing for 2 unknowns
2 contradictions
  1. "East" (region of stores row 2) against "West" (region of sales row 3 and 99999 more)
  2. "South" (region of sales row 2 and 49999 more) against "North" (region of sales row 4 and 49999 more)
END
