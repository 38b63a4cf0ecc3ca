# 200,000 sales are repaired by three groups, one of which has a spelling for each cell.
. "$(dirname "$0")/../large_inputs.sh"
write_respelled_sales
timeout 30 "$PROGRAM" groups.rules stores.csv sales.csv --out groups > summary
grep -qx '0 placeholders created' summary
grep -qx '0 blanks left, standing for 0 unknowns' summary
grep -qx '014,14.0,East,xXXXXXXXXXXXXXXXXX' groups/repaired/sales.csv
grep -qx '2,EAST,sales,region,200' groups/spellings.csv
[ "$(grep -c ',sales,note,1$' groups/spellings.csv)" = 100000 ]
