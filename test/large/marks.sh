# 200,000 sales are marked, and a week later repaired again with a new sale at a new store.
. "$(dirname "$0")/../large_inputs.sh"
write_respelled_sales
timeout 30 "$PROGRAM" groups.rules stores.csv sales.csv --out plain > summary
timeout 30 "$PROGRAM" groups.rules stores.csv sales.csv --out marked --mark how > marked_summary
diff summary marked_summary
diff plain/reasons.csv marked/reasons.csv
sed 's/,[a-z]*$//' marked/repaired/sales.csv | cmp - plain/repaired/sales.csv
filled=$(grep -c -e ',,' -e ',$' sales.csv)
[ "$(grep -c ',filled$' marked/repaired/sales.csv)" = "$filled" ]
echo '200000,S500,West,,' >> marked/repaired/sales.csv
timeout 30 "$PROGRAM" groups.rules marked/repaired/*.csv --out later --mark how > summary
grep -qx '0 blanks left, standing for 0 unknowns' summary
grep -qx 'S500,West,placeholder' later/repaired/stores.csv
[ "$(grep -c ',filled$' later/repaired/sales.csv)" = $((filled + 1)) ]
