# Reviews

## 2027-01-07

### What I tried
- Over 100,000 generated sets of files and rules, checking that each rule holds or is reported, and
  that the order of the rules changes no fill or listing. 20,000 against a plain repair of my own.
  30,000 with groups, `--mark`, and awkward names, separators and line ends. All passed those
  checks, and none panicked.
- Reordering the rows, repairing the output again, and repairing two unrelated sets of rows together.
- By hand: broken and odd CSV, the edges of `ignoring`, links and pipes as inputs, output folders
  that hold or lead to an input, and four runs at once on one folder. No input was ever touched.
- Timing about twenty shapes of rule, most of them on up to 80,000 rows.

### Bugs, worst first

**1. Repairing the output again chooses one side of a contradiction.** sales.csv has `store,currency`
and the row `S9,EUR`. stores.csv has just the header `code,currency`, and accounts.csv has just
`currency,bank`.

    rule "store" for sale in sales where sale.store is known and sale.currency is known
      then some s in stores with s.code = sale.store and s.currency = sale.currency
    rule "pounds" for s in stores then s.currency = "GBP"
    rule "account" for s in stores where s.currency is known
      then some a in accounts with a.currency = s.currency

The first run rightly reports EUR against GBP, and writes the store `S9,` with no currency. Run the
same rules on its three repaired files, unchanged.

- Right: the same contradiction, and no change to the files. SPEC.md says that neither value is
  chosen, and the ticket says that the repaired files are repaired again each week. NOTES.md allows
  a second run only a placeholder for a blank key, which `is known` avoids.
- Got: the store becomes `S9,GBP`, and accounts gets a placeholder `GBP,`. EUR against GBP is still
  reported, but now for "a provisional stores record", so nothing says that S9's GBP is disputed.

**2. A lookup across four files takes minutes or seconds, by the order of its `for`.** For each i
from 0, these are the rows:

| File | Header | Rows |
|-|-|-|
| products.csv | `code,category` | 200,000 of `P{i},C{i%10}` |
| sales.csv | `id,store,product,rate` | 200,000 of `{i},S{i%20000},P{i},` |
| stores.csv | `code,region` | 20,000 of `S{i},R{i%10}` |
| taxes.csv | `region,category,rate` | 100, with a rate for each region and category |

Give the files in that order, with:

    rule "tax" for store in stores, product in products, tax in taxes, sale in sales
      where sale.store = store.code and sale.product = product.code
        and tax.region = store.region and tax.category = product.category
      then sale.rate = tax.rate

- Right: seconds, since each sale has one store, one product and one rate. With
  `for sale in sales, store in stores, product in products, tax in taxes`, it takes 2 seconds.
- Got: the same repaired sales after 455 seconds, on a machine that was busy for part of that time.
  On smaller files, 8 of the 24 orders were slow. README.md warns of a like case with three records,
  but not of this one, or that reordering `for` cures it.

**3. A valid file of two columns is misread if a column's name has another separator in it.** This
stores.csv is separated by commas, and can't be read in any other way:

    code,"tags (a|b|c)"
    S1,x|y
    S2,x|y|z

- Right: it's read as two columns. README.md says that files may be separated by commas.
- Got: exit 2, with `stores.csv:1: an unquoted cell contains a quote`. No option names the separator.

Likewise `code,hours (open;close)`, with the rows `S1,9;17` and `S2,8;18`, is split at its
semicolons. A rule that names `code` is refused. If no rule names the file, `--mark m` adds `;m`
without a warning.

### Known gaps, for the owner to decide
README.md or NOTES.md allows each of these. I tried them, and each could hurt a user.

- **A filled row can go unmarked.** With `--mark source`, a sale whose `source` is already `web`
  keeps that when its region is filled, and there's no warning. Leaving out the rows that say
  `filled` then misses it. This is the open question in NOTES.md.
- **`?1` is taken for a value the next week.** Repair with `--show-unknowns`, add a sale at a store
  whose region is `?1`, and repair again. The sale is "filled" with `?1`, and the summary says that
  no blanks are left. Only NOTES.md warns of it.
- **`--replace` deletes your own files in repaired/.** A notes.txt that I put there was gone without
  a warning, and so was a whole output folder. Rows added to the repaired files would go too.
- **The order of the rows can decide whether a cell is filled.** Take the sales `1,S9,D1` and `2,S9,`
  (`id,store,depot`), no stores (`code,depot`), and:

      rule "n" for sale in sales
        then some s in stores with s.depot = sale.depot and s.code = sale.store
      rule "own" for s in stores, t in stores where s.code = t.code then s.depot = t.code

  In that order, sale 2 is in the contradiction, and the store that's written is all blank. In the
  other, sale 2 is filled and isn't listed, and the store is `S9,S9`. I take this for README.md's
  guess among placeholders, though NOTES.md reads as if the order of the rows changed no fill.
  Reversing the rows changed what was filled or listed in 44 of 25,000 crowded sets.

## 2027-01-07, second review

The program is the same as above, so those three bugs are still open. I looked elsewhere.

### What I tried
- 40,000 generated sets of files and rules, checking each reason and each placeholder against the
  repaired files: the records that it names meet the rule's `where`, and a source has the value.
  None failed. Lines that name a provisional record can't be checked that way.
- On the 16,000 of those with a contradiction: reordering the files, the rules, the `for`, the sides
  of `=` and the columns after `with`, and giving each rule or row twice. Only the order after
  `with` and doubled rows changed what was filled or listed, in seven sets between them.
- 54,000 larger sets, of up to 3,000 rows a file. None panicked or hung.
- 10,000 files with cells of several lines, in all four separators. Some were refused (bug 4), and
  none was misread. Every Unicode character as a cell, odd file names, and exports in the style of
  R and pandas.
- Interrupting and killing a run, a save that runs out of room, and the output folder's permissions.
  The earlier output was never left damaged.
- Timing hundreds of rules, thousands of columns, long `same` lists and long chains of placeholders.

### Bugs, worst first

**1. A contradiction's blanks count as equal, and so give a sale another region's manager.** In this
sales.csv, the last row has the wrong till:

    store,till,region,manager
    S1,T1,North,
    S2,T2,South,Bob
    S1,T1,,Ann
    S2,T2,,
    S1,T2,,

    rule "store" for a in sales, b in sales where a.store = b.store then a.region = b.region
    rule "till" for a in sales, b in sales where a.till = b.till then a.region = b.region
    rule "manager" for a in sales, b in sales where a.region = b.region then a.manager = b.manager

- Right: North against South is reported, and row 5 (`S2,T2,,`) doesn't get Ann. Neither way of
  mending the file gives it Ann. Without the last row it gets Bob. With South changed to North it
  stays blank, and Bob against Ann is reported. NOTES.md's rule 2 says that nothing is filled by way
  of a blank that's linked to both values.
- Got: North against South is reported, but row 5 is filled with Ann, in any order of the rules. No
  manager is in a contradiction, and the reason doesn't say that it rests on a disputed region.

README.md says that a contradiction's blanks "share one unknown", so this may be meant. I count it
because the value is wrong, and the next week's run will take it as given.

**2. A placeholder is written that later fills show to be needless.** stores.csv has just the header
`code,phone`. sales.csv has `id,store` and `1,S9`, calls.csv has `id,phone` and `1,555`, and book.csv
has `code,phone` and `S9,555`.

    rule "call" for c in calls then some s in stores with s.phone = c.phone
    rule "sale" for sale in sales then some s in stores with s.code = sale.store
    rule "book" for s in stores, b in book where s.code = b.code then s.phone = b.phone

- Right: the one store `S9,555`, which meets both needs. NOTES.md says that "a placeholder that
  later fills show to be needless isn't written". That's the result if "sale" is written first.
- Got: exit 0 with two stores, `,555` and `S9,555`. NOTES.md lets the order choose among
  placeholders that would do, but here both are written.

No order of the rules helps in this next case. sales.csv and loads.csv each have `id,store` and
`1,S9`. stores.csv has just `code,kind`, and depots.csv has just `store,size`.

    rule "sale" for sale in sales then some s in stores with s.code = sale.store
    rule "depot" for d in depots then some s in stores with s.code = d.store and s.kind = "depot"
    rule "load" for l in loads then some d in depots with d.store = l.store

`S9,depot` alone would do, but `S9,` is written before it. A join on the code then counts each of
S9's sales twice. README.md's proved rule allows both cases, since it only looks at earlier records.

**3. Building a list of stores from 100,000 sales with 1% of wrong cells takes three minutes.**
stores.csv has just the header `code,name,phone`, and this Python prints sales.csv:

    import random
    n, r = 100_000, random.Random(1)
    print("code,name,phone")
    for _ in range(n):
        s = r.randrange(n // 20)
        print(",".join("" if r.random() < .3 else
            f"{p}{r.randrange(n // 20) if r.random() < .01 else s}" for p in "SNP"))

The rules are:

    rule "need" for o in sales
      then some s in stores with s.code = o.code and s.name = o.name and s.phone = o.phone
    rule "code" for a in stores, b in stores where a.code = b.code
      then a.name = b.name and a.phone = b.phone
    rule "phone" for a in stores, b in stores where a.phone = b.phone then a.code = b.code
    rule "name" for a in stores, b in stores where a.name = b.name then a.code = b.code

- Right: seconds. It takes 2 seconds with no wrong cells. It also takes 2 with the wrong cells, if
  the last three rules are applied to the sales themselves. README.md gives 30 to 50 seconds for a
  million sales with contradictions through a needed record.
- Got: 170 seconds and 0.8 GB, with nothing printed meanwhile. 200,000 sales took 350 seconds.

**4. A valid file is refused if a quoted cell has several lines with commas in them.** Unlike in the
first review's bug 3, the header is plain:

    code;hours
    S1;"Mon-Fri, 9-5
    Sat, 9-1
    Sun, closed"

- Right: one store with two columns. README.md says that files may be separated by semicolons.
- Got: exit 2, with `stores.csv:2: an unquoted cell contains a quote`. The same happens with tabs or
  bars, and with up to 17 such stores. With 18 the file is read.

gapfill can write this file itself, and then can't repair its own output. Give it `code;hours` and
`S1;`, with a rule that fills those hours from a file that's separated by commas.

### Known gaps, for the owner to decide
- **The order of the columns after `with` can decide whether a cell is filled.** s.csv has `x,y,z`
  and the rows `,A,` and `Q,B,A` and `Q,,`. u.csv has just that header.

      rule "0" for a in s then some n in u with n.x = a.x and n.y = a.y and n.z = a.z
      rule "1" for a in s where a.y is known
        then some n in u with n.x = a.x and n.y = a.y and n.z = "A"
      rule "2" for a in u then a.y = "B"
      rule "3" for a in s, b in u where a.z = b.z then a.y = b.y

  The last row's y is filled with B. With rule 1's three columns reversed, it's in the contradiction
  instead. I take this for README.md's guess among placeholders. It was 5 of 6,000 sets with a
  contradiction and several rules that need the same columns.
- **`--replace` only looks at the folder before the repair starts.** A notes.txt that I saved at its
  top during the run was deleted without a warning. Had it been there at the start, the folder would
  have been refused.
- **A shared output folder stops being shared.** An empty folder with mode 2770 came back as 750, so
  its group could no longer write there. A private one, 700, stayed private.
