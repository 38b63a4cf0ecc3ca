#!/bin/sh
# Runs a lookup in which each sale leads to one store, one product and one rate. It has to take
# seconds, whatever the order of the rule's `for` and of the files.
set -eu

# Takes the counts of sales, stores, regions and categories. There's a product for each sale.
make_files() {
  awk -v sales="$1" -v stores="$2" -v regions="$3" -v categories="$4" 'BEGIN {
    print "code,category" > "products.csv"
    print "id,store,product,rate" > "sales.csv"
    print "id,store,product,rate" > "expected"
    for (i = 0; i < sales; i++) {
      print "P" i ",C" i % categories > "products.csv"
      print i ",S" i % stores ",P" i "," > "sales.csv"
      print i ",S" i % stores ",P" i "," i % stores % regions "." i % categories > "expected"
    }
    print "code,region" > "stores.csv"
    for (i = 0; i < stores; i++) print "S" i ",R" i % regions > "stores.csv"
    print "region,category,rate" > "taxes.csv"
    for (r = 0; r < regions; r++) {
      for (c = 0; c < categories; c++) print "R" r ",C" c "," r "." c > "taxes.csv"
    }
  }'
}

# Takes the tables in the order of the `for`, and in the order of the files.
check() {
  variables=$(for table in $1; do printf '%s in %s, ' "$table" "$table"; done)
  echo "rule \"tax\" for ${variables%, }
    where sales.store = stores.code and sales.product = products.code
      and taxes.region = stores.region and taxes.category = products.category
    then sales.rate = taxes.rate" > tax.rules
  timeout 20 "$PROGRAM" tax.rules $(printf '%s.csv ' $2) --out out --replace > summary ||
    { echo "for $1, with the files $2: exit code $?"; exit 1; }
  cmp expected out/repaired/sales.csv
}

make_files 200000 20000 10 10
check 'stores products taxes sales' 'products sales stores taxes'

# With a large table of taxes, no order of lookups is quick if it starts from there.
make_files 200000 20000 499 503
check 'sales stores products taxes' 'products sales stores taxes'

# Every order of the `for`, each with the files in another order, and with each file last in turn.
make_files 40000 10000 2 3
tables='products sales stores taxes'
for a in $tables; do for b in $tables; do for c in $tables; do for d in $tables; do
  [ "$(printf '%s\n' $a $b $c $d | sort -u | wc -l)" -eq 4 ] || continue
  check "$a $b $c $d" "$c $a $d $b"
done; done; done; done
