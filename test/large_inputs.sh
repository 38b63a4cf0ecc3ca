# Writes the inputs that more than one of the cases in large/ starts from.

# 200,000 sales at 20 stores. Only the last 20 sales have a region, and no store has a record.
write_sales_at_few_stores() {
  awk 'BEGIN {
    print "id,store,region"
    for (i = 0; i < 200000; i++) print i ",S" i % 20 "," (i < 199980 ? "" : "R" i % 20)
  }' > sales.csv
  echo code,region > stores.csv
}

# 200,000 sales write their stores as 7.0, and one in 500 has its region in the wrong case or with a
# stray space. Each id is a number of its own, and each note is another spelling of one text.
write_respelled_sales() {
  awk 'BEGIN {
    print "id,store,region,note"
    for (i = 0; i < 200000; i++) {
      region = i % 1000 == 3 ? "EAST" : i % 1000 == 504 ? "East " : i % 7 < 2 ? "" : "East"
      note = ""
      for (bit = 1; i % 2 && bit < 200000; bit *= 2) note = note (int(i / bit) % 2 ? "x" : "X")
      print "0" i "," i % 500 ".0," region "," note
    }
  }' > sales.csv
  awk 'BEGIN {
    print "code,region"
    for (i = 0; i < 500; i++) print i ",east"
  }' > stores.csv
  cat > groups.rules <<'END'
rule "region" for s in sales, t in stores where s.store = t.code then s.region = t.region
rule "has store" for s in sales then some t in stores with t.code = s.store
rule "note" for s in sales then s.note = "XXXXXXXXXXXXXXXXXX"
compare stores.region, sales.region ignoring case and spaces
compare stores.code, sales.store, sales.id ignoring zeros
compare sales.note ignoring case
END
}
