# Each fill makes the next one possible, for 100,000 rounds.
awk 'BEGIN {
  print "day,next,price"
  for (i = 0; i <= 100000; i++) print i "," i + 1 "," (i == 0 ? "5" : "")
}' > days.csv
cat > deep.rules <<'END'
rule "a price carries forward"
  for a in days, b in days where a.next = b.day and a.price is known then b.price = a.price
END
"$PROGRAM" deep.rules days.csv --out deep > summary
grep -qx '100,000 cells filled' summary
