# 200,000 sales at 2,000 stores, of which every tenth store has a wrong sale at the till and a wrong
# one on the web. The contradictions leave both rules' conditions unmet.
awk 'BEGIN {
  print "id,store,region,zone,channel"
  for (i = 0; i < 200000; i++) {
    region = i < 4000 && i % 10 == 0 ? "West" : i % 7 || i < 4000 ? "East" : ""
    print i ",S" i % 2000 "," region ",," (int(i / 2000) % 2 ? "till" : "web")
  }
}' > sales.csv
awk 'BEGIN {
  print "code,region"
  for (i = 0; i < 2000; i++) print "S" i ",East"
}' > stores.csv
cat > channels.rules <<'END'
rule "one region per code"
  for a in stores, b in stores where a.code = b.code then a.region = b.region
rule "zone" for s in sales, t in stores where s.store = t.code then s.zone = t.region
rule "till" for s in sales where s.channel = "till" and s.zone is known
  then some t in stores with t.code = s.store and t.region = s.region
rule "web" for s in sales where s.channel = "web" and s.zone is known
  then some t in stores with t.code = s.store and t.region = s.region
END
code=0
timeout 120 "$PROGRAM" channels.rules stores.csv sales.csv --out channels > summary || code=$?
[ "$code" = 1 ]
grep -qx '200 contradictions' summary
[ "$(grep -c ',West,sales,' channels/contradictions.csv)" = 400 ]
