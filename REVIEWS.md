# Reviews

## 2027-01-07

### What I tried
- Over 100,000 generated sets of files and rules, checking that each rule holds or is reported, and
  that the order of the rules changes no fill or listing. 20,000 against a plain repair of my own.
  30,000 with groups, `--mark`, and awkward names, separators and line ends. All passed those
  checks, and none panicked.
- Reordering the rows, repairing the output again, and repairing two unrelated sets of rows together.
- By hand: broken and odd CSV, the edges of `ignoring`, links and pipes as inputs, output folders
  that hold or lead to an input, and four runs at once on one folder. No input was ever touched.
- Timing about twenty shapes of rule, most of them on up to 80,000 rows.

### Bugs, worst first

**1. Repairing the output again chooses one side of a contradiction.** sales.csv has `store,currency`
and the row `S9,EUR`. stores.csv has just the header `code,currency`, and accounts.csv has just
`currency,bank`.

    rule "store" for sale in sales where sale.store is known and sale.currency is known
      then some s in stores with s.code = sale.store and s.currency = sale.currency
    rule "pounds" for s in stores then s.currency = "GBP"
    rule "account" for s in stores where s.currency is known
      then some a in accounts with a.currency = s.currency

The first run rightly reports EUR against GBP, and writes the store `S9,` with no currency. Run the
same rules on its three repaired files, unchanged.

- Right: the same contradiction, and no change to the files. SPEC.md says that neither value is
  chosen, and the ticket says that the repaired files are repaired again each week. NOTES.md allows
  a second run only a placeholder for a blank key, which `is known` avoids.
- Got: the store becomes `S9,GBP`, and accounts gets a placeholder `GBP,`. EUR against GBP is still
  reported, but now for "a provisional stores record", so nothing says that S9's GBP is disputed.

**2. A lookup across four files takes minutes or seconds, by the order of its `for`.** For each i
from 0, these are the rows:

| File | Header | Rows |
|-|-|-|
| products.csv | `code,category` | 200,000 of `P{i},C{i%10}` |
| sales.csv | `id,store,product,rate` | 200,000 of `{i},S{i%20000},P{i},` |
| stores.csv | `code,region` | 20,000 of `S{i},R{i%10}` |
| taxes.csv | `region,category,rate` | 100, with a rate for each region and category |

Give the files in that order, with:

    rule "tax" for store in stores, product in products, tax in taxes, sale in sales
      where sale.store = store.code and sale.product = product.code
        and tax.region = store.region and tax.category = product.category
      then sale.rate = tax.rate

- Right: seconds, since each sale has one store, one product and one rate. With
  `for sale in sales, store in stores, product in products, tax in taxes`, it takes 2 seconds.
- Got: the same repaired sales after 455 seconds, on a machine that was busy for part of that time.
  On smaller files, 8 of the 24 orders were slow. README.md warns of a like case with three records,
  but not of this one, or that reordering `for` cures it.

**3. A valid file of two columns is misread if a column's name has another separator in it.** This
stores.csv is separated by commas, and can't be read in any other way:

    code,"tags (a|b|c)"
    S1,x|y
    S2,x|y|z

- Right: it's read as two columns. README.md says that files may be separated by commas.
- Got: exit 2, with `stores.csv:1: an unquoted cell contains a quote`. No option names the separator.

Likewise `code,hours (open;close)`, with the rows `S1,9;17` and `S2,8;18`, is split at its
semicolons. A rule that names `code` is refused. If no rule names the file, `--mark m` adds `;m`
without a warning.

### Known gaps, for the owner to decide
README.md or NOTES.md allows each of these. I tried them, and each could hurt a user.

- **A filled row can go unmarked.** With `--mark source`, a sale whose `source` is already `web`
  keeps that when its region is filled, and there's no warning. Leaving out the rows that say
  `filled` then misses it. This is the open question in NOTES.md.
- **`?1` is taken for a value the next week.** Repair with `--show-unknowns`, add a sale at a store
  whose region is `?1`, and repair again. The sale is "filled" with `?1`, and the summary says that
  no blanks are left. Only NOTES.md warns of it.
- **`--replace` deletes your own files in repaired/.** A notes.txt that I put there was gone without
  a warning, and so was a whole output folder. Rows added to the repaired files would go too.
- **The order of the rows can decide whether a cell is filled.** Take the sales `1,S9,D1` and `2,S9,`
  (`id,store,depot`), no stores (`code,depot`), and:

      rule "n" for sale in sales
        then some s in stores with s.depot = sale.depot and s.code = sale.store
      rule "own" for s in stores, t in stores where s.code = t.code then s.depot = t.code

  In that order, sale 2 is in the contradiction, and the store that's written is all blank. In the
  other, sale 2 is filled and isn't listed, and the store is `S9,S9`. I take this for README.md's
  guess among placeholders, though NOTES.md reads as if the order of the rows changed no fill.
  Reversing the rows changed what was filled or listed in 44 of 25,000 crowded sets.
