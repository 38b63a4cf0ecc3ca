# gapfill

Repairs CSV files by rules. Each blank is a named unknown. The rules link the unknowns that must be
equal, fill them, and create placeholders for records that must exist, until nothing changes. You
get the repaired files, a reason for every filled cell and a list of contradictions.

Build it with `stet build`, which writes tmp/main.

## An example

example/ has two files about the same stores:

    stores.csv              sales.csv
    code,name,region        id,store,region
    S1,Harbour,North        1,S1,
    S2,Market,              2,S2,South
    S3,Station,East         3,S3,West
                            4,S3,
                            5,S9,
                            6,S9,

and two rules:

    rule "same store means same region"
      for sale in sales, store in stores
      where sale.store = store.code
      then sale.region = store.region

    rule "every sale has a store"
      for sale in sales
      where sale.store is known
      then some store in stores with store.code = sale.store

Run it:

    $ tmp/main example/stores.rules example/stores.csv example/sales.csv --out fixed --show-unknowns
    3 cells filled
    1 placeholder created
    5 blanks left, standing for 3 unknowns
    1 contradiction
      1. "East" (region of stores row 4) against "West" (region of sales row 4)

fixed/repaired/ now has:

    stores.csv              sales.csv
    code,name,region        id,store,region
    S1,Harbour,North        1,S1,North
    S2,Market,South         2,S2,South
    S3,Station,East         3,S3,West
    S9,?1,?2                4,S3,?3
                            5,S9,?2
                            6,S9,?2

S9 got a placeholder. Nobody knows its region, but it's the same unknown in all three places. The
files disagree about S3, so both values stay, and sale 4 gets neither.

## The command

    gapfill RULES CSV... --out FOLDER [--replace] [--blank TEXT]... [--show-unknowns]

- `--replace` replaces an earlier run's output folder, with all that's in it.
- `--blank NA` treats cells that say NA as blanks. Cells that are empty or all spaces always are.
- `--show-unknowns` writes the blanks that are left as their names. Otherwise they stay as they were.

Files are UTF-8, with a header row, and are separated by commas, semicolons, tabs or bars. Rows are
numbered as in a spreadsheet, so the header is row 1.

| In the output folder | It has |
|-|-|
| repaired/ | Each file with its blanks filled and its placeholders at the end. The rest is byte for byte the same. |
| reasons.csv | Each filled cell: its value, where that first came from, and the rule and records that brought it. If that was by way of another filled cell, look that one up next. |
| contradictions.csv | Every cell of each contradiction, with the rule that ties it to the others. The rarest value comes first, and the blanks last. A value that a rule states has no table. |
| placeholders.csv | Each new record, with the rule and the records that needed it. |
| unknowns.csv | Each blank that's left, with its name, and its contradiction if one kept it blank. |

The exit code is 0 if all is well, 1 if the output was written and has contradictions, 2 if the
arguments, files or rules were refused, and 3 if the output couldn't be saved.

## The rules

    rule "NAME"
      for RECORD in TABLE, ...
      where CONDITION and ...
      then CONCLUSION

A table is named after its file, without the extension. `for` tries every combination of records,
and two of them may be the same one. `where` is optional. Line breaks don't matter, and `#` starts a
comment. Values go in double quotes, as do names that aren't one word: `sale."Store Code" = "S1"`.
Double a quote to include one. Values are compared as exact text, so `7` isn't `7.0`.

| A condition | Holds when |
|-|-|
| `a.x = b.y`, `a.x = "v"` | both are the same value, or the same unknown |
| `a.x != b.y`, `a.x != "v"` | both are values, and they differ |
| `a.x is known` | it's a value, from the input or filled |

| A conclusion | Says |
|-|-|
| `a.x = b.y and a.z = "v"` | These are equal. Blanks are linked or filled, and two different values are a contradiction. |
| `some n in TABLE with n.x = a.x and n.y = "v"` | Such a record exists. If none does, a placeholder is created, with new unknowns in its other columns. |

A contradiction takes in every cell that a rule links to one of its cells, so contradictions that
share a cell are one. Its blanks stay blank and share one unknown. Its values fill no blank, though
each still counts for its own record's conditions.

If a value that a rule asks of a needed record ends in a contradiction, every cell that asked that
record for it is in the contradiction, whether or not the record is written. A record whose need is
met by one in the input isn't drawn in.

Rules that could create placeholders for ever are refused. "Everyone's boss is on the staff" is one,
since the placeholder for a boss has an unknown boss. `where person.boss is known` mends it.

## What's proved, and what's tested

These are proved about the part that links cells and decides what each holds (src/classes.stet):

- A cell that was given a value always reads as that value.
- A blank only gets a value that a cell linked to it has, and never when another has a different one.
- Linked cells are found to clash exactly when two of them have different values.
- Linking two cells joins their two groups and no others.

It's also proved that the edits made to an input row only touch its blanks.

Everything else is only tested: reading and writing the files, finding the cells that a rule links,
taking back the consequences of a disputed value, creating a placeholder only when no record meets
the rule, finding the cells that asked it for a disputed value, the reasons and the reports, and
that the repair ends. The tests compare the output with plain models on generated files and rules,
and cut the power while it's being saved.

## Size

Everything is held in memory. A million sales, 20,000 stores and four rules took about 14 seconds
and 1 GB. A million sales that all disagree with one store took about 7 seconds. A list of stores
whose code, name and phone decide each other, with 1% of its cells wrong, took about 2 seconds for
20,000 rows, and 90 seconds for 400,000.

Two things can take time that grows with the square of the rows: a rule that has several `!=`
between its records, or one among three records, and a long chain of fills in which every step leads
to a new contradiction, since each of those starts the repair again.
