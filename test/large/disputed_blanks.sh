# 100,000 sales share a region that turns out to be in dispute, so none gets the first's manager.
awk 'BEGIN {
  print "store,zone,region,manager"
  for (i = 0; i < 100000; i++) print "S1,Z" i % 2 ",," (i == 0 ? "Ann" : "")
}' > sales.csv
printf 'code,area,region\nZ0,North,\nZ1,South,\n' > zones.csv
cat > managers.rules <<'END'
rule "store" for a in sales, b in sales where a.store = b.store then a.region = b.region
rule "manager" for a in sales, b in sales where a.region = b.region then a.manager = b.manager
rule "area" for z in zones then z.region = z.area
rule "zone" for s in sales, z in zones where s.zone = z.code and z.region is known
  then s.region = z.area
END
code=0
timeout 30 "$PROGRAM" managers.rules sales.csv zones.csv --out managers > summary || code=$?
[ "$code" = 1 ]
grep -qx '1 contradiction' summary
cmp sales.csv managers/repaired/sales.csv
