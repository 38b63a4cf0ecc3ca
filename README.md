# gapfill

gapfill fills the blanks in CSV files that describe the same things, such as a list of stores and a
list of their sales. You write down rules that your data should obey, such as "the same store code
means the same region" and "every sale has a store". gapfill applies them until nothing changes. It
fills each blank that the rules decide, and adds a placeholder row where a record has to exist.

It writes repaired copies of your files, a reason for every filled cell and a list of
contradictions. It never overwrites one of your values. Where the rules make two different values
equal, it reports both and chooses neither.

## An example

The folder example/ has two files about the same stores:

    stores.csv              sales.csv
    code,name,region        id,store,region
    S1,Harbour,North        1,S1,
    S2,Market,              2,S2,South
    S3,Station,East         3,S3,West
                            4,S3,
                            5,S9,
                            6,S9,

It also has two rules, in stores.rules:

    rule "same store means same region"
      for sale in sales, store in stores
      where sale.store = store.code
      then sale.region = store.region

    rule "every sale has a store"
      for sale in sales
      where sale.store is known
      then some store in stores with store.code = sale.store

Build gapfill, which writes the program to tmp/main, and run it from the top of the project:

    $ stet build
    $ tmp/main example/stores.rules example/stores.csv example/sales.csv --out fixed --show-unknowns
    3 cells filled
    1 placeholder created
    5 blanks left, standing for 3 unknowns
    1 contradiction
      1. "East" (region of stores row 4) against "West" (region of sales row 4)

The folder fixed/repaired/ now has these files. `--show-unknowns` wrote each blank that's left as a
name, such as `?1`.

    stores.csv              sales.csv
    code,name,region        id,store,region
    S1,Harbour,North        1,S1,North
    S2,Market,South         2,S2,South
    S3,Station,East         3,S3,West
    S9,?1,?2                4,S3,?3
                            5,S9,?2
                            6,S9,?2

Sale 1 got its region from its store, and store S2 got its region from a sale. S9 got a placeholder.
Nobody knows its region, but it's the same unknown in all three places. The files disagree about S3,
so both values stay, sale 4 gets neither, and the exit code is 1. To run the example again, add
`--replace`.

## The command

    gapfill RULES CSV... --out FOLDER [--replace] [--blank TEXT]... [--show-unknowns] [--mark NAME]

- `--out` names a new or empty folder, whose parent has to exist. It can't be `.` or a link, though
  it can be inside a linked folder, and it can't hold an input.
- `--replace` replaces an earlier run's output folder, with all that's in it.
- `--blank NA` treats cells that say NA as blanks. Cells that are empty or all spaces always are.
- `--show-unknowns` writes the blanks that are left as names. Otherwise they stay as they were.
- `--mark origin` says in a column named origin which rows were made or filled (see "Marks").

Your files have to be UTF-8, with a header row, and separated by commas, semicolons, tabs or bars.
The reports number their rows as a spreadsheet does, so the header is row 1.

| In the output folder | It has |
|-|-|
| repaired/ | Each file with its blanks filled and its placeholders at the end, and its marks if you asked for them. The rest is byte for byte the same. |
| reasons.csv | Each filled cell: its value, where that first came from, and the rule and records that brought it. If that was by way of another filled cell, look that one up next. |
| contradictions.csv | Every cell of each contradiction, with the rule that ties it to the others. The rarest value comes first, and the blanks last. A value that a rule states has no table. |
| placeholders.csv | Each new record, with the rule and the records that needed it. |
| unknowns.csv | Each blank that's left, with its name, and its contradiction if one kept it blank. |
| spellings.csv | Only if the rules have a group. For each value that its cells spell in several ways, each spelling in each column, with its count of cells. |

The exit code is 0 if all is well, 1 if the output was written and has contradictions, 2 if the
arguments, files, rules or output folder were refused, and 3 if the output couldn't be saved.

## The rules

A file of rules has any number of these:

    rule "NAME"
      for RECORD in TABLE, ...
      where CONDITION and ...
      then CONCLUSION

A table is named after its file, without the extension. `for` tries every combination of records,
and two of them may be the same one. `where` is optional. Line breaks don't matter, and `#` starts a
comment. Values go in double quotes, as do names that aren't one word: `sale."Store Code" = "S1"`.
Double a quote to include one. Values are compared as exact text, so `7` isn't `7.0`, unless their
columns are in a group (see "Spellings").

| A condition | Holds when |
|-|-|
| `a.x = b.y`, `a.x = "v"` | both are the same value, or the same unknown, unless they're two of a contradiction's blanks |
| `a.x != b.y`, `a.x != "v"` | both are values, and they differ |
| `a.x is known` | it's a value, from the input or filled |

| A conclusion | Says |
|-|-|
| `a.x = b.y and a.z = "v"` | These are equal. Blanks are linked or filled, and two different values are a contradiction. |
| `some n in TABLE with n.x = a.x and n.y = "v"` | Such a record exists. If none does, a placeholder is created, with new unknowns in its other columns. |

Rules that could create placeholders for ever are refused. "Everyone's boss is on the staff" is one,
since the placeholder for a boss has an unknown boss. `where person.boss is known` mends it.

## Spellings

Anywhere among the rules, a group of columns can say which spellings are one value:

    compare stores.region, sales.region
      ignoring case and spaces
      same "East", "E", "Est"

    compare stores.code, sales.store ignoring zeros

A group has one or more columns, an optional `ignoring`, and then any number of `same` lists.

| The word | Means |
|-|-|
| `spaces` | White space is ignored at the ends, and a run of it inside is one space. This is applied first. |
| `case` | Texts are compared by Unicode's simple case folding. Accents still count. |
| `zeros` | Numbers are compared by their exact value, so `7`, `007` and `7.0` are one. A number is an optional minus, digits, and optionally a point and more digits. `1e3` and `S07` are only text. |
| `same` | These two or more texts are one value. The group's `ignoring` applies to them too. |

The repair goes as if you'd retyped each of the group's values in one spelling, but your own cells
stay as they are.

## Marks

With `--mark NAME`, every repaired file has a column called NAME. It says `placeholder` for each
placeholder that the run creates, and `filled` for each of your rows in which it fills a cell.
Showing a blank as `?1` isn't a fill. If you add `--mark origin` to the example, its stores are:

    code,name,region,origin
    S1,Harbour,North,
    S2,Market,South,filled
    S3,Station,East,
    S9,?1,?2,placeholder

## What's proved, and what's tested

The compiler proves some of gapfill's promises for every input. A few more are checked on each run,
and the rest are only tested. `stet prove` runs the proofs, and `stet test --scripts` the tests.

### Proved

These hold for one run, on any files and rules, once they've been read.

Two cells are "linked" if the repair has decided that they must be equal, directly or by way of
other cells. That it links just the cells that your rules say is only tested. So it isn't proved
that every fill follows from your rules, or that exit code 0 means that they all hold.

- **Your values stay.** The only changes asked for in a file are to set its blanks, to add one row
  for each placeholder, and to write marks. No fill lands in the column for marks.
- **Just the right rows are marked.** Each placeholder is given `placeholder`. Each of your rows
  with a fill is given `filled`, unless it already has a value in that column. No other row is
  marked. Finding or adding the column, seeing what it already has, and numbering the rows are only
  tested.
- **A group only joins spellings that it gives the same meaning,** and it joins all of those. No
  blank becomes a value that way, and no value a blank. Working out a spelling's meaning from
  `ignoring` and `same` is only tested.
- **No value is chosen over another.** A blank that's linked to just one value is filled with it,
  and no other blank is filled. The fill is that exact text or, in a group, one of its spellings.
- **Every clash between linked cells is reported.** contradictions.csv lists just the cells that are
  linked to two different values. Each is listed once, with its own value, and linked cells have the
  same number. None of them is filled. A run that saves exits with 1 just when there are any.
- **unknowns.csv agrees with that.** Each blank that's left has a line there, with a contradiction's
  number just when that contradiction lists it.
- **No unknown is named like a value,** in a repaired file or in unknowns.csv. That each value of
  your files and rules is noted as they're read is only tested.
- **Reasons don't go in circles.** Each filled cell has a line in reasons.csv, with the text that it
  got. Following the reasons from cell to cell always ends at the source that the line names.
- **A placeholder isn't written if an earlier record would do.** No record of the input, and no
  placeholder before it, has all the undisputed values that its rule asks for. That the rule's
  `where` holds, that the placeholder itself has those values, and that the later placeholders
  wouldn't do in its place, is only tested.
- **The repair can't loop.** It ends, unless it goes on adding placeholders or other cells until
  memory runs out. Rules are refused if the records that they need for a blank could lead to a new
  blank in the same column. That this is enough to stop the adding is only tested.
- **Only the output folder is written,** with just the repaired files and the reports. The repair
  doesn't start until that folder has passed its checks: it holds no input, it isn't `.` or a link,
  and its parent exists. It's only replaced with `--replace`, and if it looks like earlier output.
  It's proved that these checks are made, and only tested that they judge a folder rightly.

The proofs stop at the list of changes to each file, at the lines of the reports, and at the call
that saves the folder. They don't say that a run never panics.

### Checked on every run

If one of these failed, the command would panic before it saved anything.

- Every filled cell has a reason. Its source is a cell of the input or a rule, and has that value.
- No blank gets its value from a cell that's in a contradiction.
- The spelling that a contradiction shows is one of the value that's in dispute.
- A blank that stays blank because its fill would be disputed does end up in a contradiction. So do
  blanks that are kept apart because their being equal would put them in one. The proof that the
  repair can't loop rests on this check.

### Only tested

These jobs and promises are tested, and not proved:

- Reading the files and the rules, choosing a separator, and applying the changes to a file's text.
- What `spaces`, `case` and `zeros` ignore, how a quoted value is read, and which spelling a fill
  gets. That a contradiction shows a cell's own spelling, and what spellings.csv lists.
- Finding the records that meet a rule, and so that every rule holds at the end, except where a
  contradiction is reported. That includes naming the cell at fault when a needed record is lacking.
- Taking back the consequences of a disputed value, finding the cells that asked a placeholder for
  one, and that each contradiction has a cause in the files and the rules.
- That no condition takes two of a contradiction's blanks as equal.
- That the order of the rules, or splitting one, doesn't change what's filled or listed.
- That marking changes nothing in the other columns or the reports, and that no rule or group can
  name the column.
- That rules aren't refused needlessly.
- The table, row and column that name a cell in a report, the words of a reason, and the summary.
- That two blanks have the same name, such as `?1`, just when they're linked, and the order of the
  names.
- That the output is saved whole or not at all. The tests cut the power while it's being saved.

Most of that is tested on generated files and rules, against plain models:

| In src/ | It checks |
|-|-|
| model.tests | Which rules are refused, the exact fills when there's no contradiction, and the rules in NOTES.md. It also counts the worlds, so that the checks can't be left with little to look at. |
| causes.tests | The contradictions and fills lie between those that have to be and those that could be. For about half of the worlds with a contradiction, that says exactly which cells of the input are in one. In the rest, it could miss a needless one. If no rule needs a record, it says exactly what's filled and linked outside the contradictions. |
| shops.tests | Exactly which sales are reported and filled, for any shop whose rules need its stores. |
| rewrites.tests | Reordering or splitting the rules fills and lists the same cells of the input. |
| respellings.tests | With groups and random spellings, the output is the same apart from spelling. Exactly how each fill is spelled, and what spellings.csv has. |
| markings.tests | With `--mark`, and with or without earlier marks in any column, the output is the same apart from that column. Exactly what each row has there. |
| trails.tests | Each reason, followed from cell to cell, reaches its source by what the rules conclude, and no fill rests on itself. |
| termination.tests | Every pair of small rules that need records of their own table is refused or ends. |
| separators.tests | Exactly which separator a file is read by, when its cells are full of them. |
| repaired_files.tests | Files with awkward texts and layouts read back as they should, with marks too. |

## Limits

### Repairing the output again

- A second run can't see that a placeholder's blank was in dispute, and may fill it. The
  contradiction is still reported.
- `?1` is an ordinary value to the next run, which may fill other blanks with it. Leave out
  `--show-unknowns` if you'll repair the output again.
- A second run may add a placeholder for each blank key. A sale whose store is blank gets a store
  whose code is blank, and the next run can't see that they're the same unknown.
  `where sale.store is known` avoids that.

### Placeholders

- With a contradiction, the order of the rows, or of the columns after `with`, can change the guess
  among placeholders, and so a fill. The guess arises because a record with a disputed cell asks for
  nothing in that column, so several placeholders may do for it. It then asks the first that was
  made. Placeholders are made in the order of the rows that need them, but on rare occasions the way
  that the rules are written changes that.
- Disputed keys don't tie placeholders together, so one store may get several. Building a list of
  stores from 100,000 sales at 5,000 stores, with 1% of the cells wrong, gave 26,005 placeholders
  and took 111 seconds.
- The test for rules that could create placeholders for ever looks at the rules alone. So it also
  refuses some that would stop on your files.

### Files and folders

- `--replace` deletes all that's in the output folder, including your own files in repaired/. The
  folder is only checked before the repair starts, so a file that you save there during the run is
  deleted too.
- The output folder may not keep its permissions. One of mode 2770 came back as 750.
- If several separators fit a file, the guess may be wrong: `code,hours (open;close)` with the row
  `S1,9;17` is split at its semicolons. The guess goes by the first 20 rows, and if the file can't
  be read that way, it's the first that fits of comma, semicolon, tab and bar. To get round that,
  put a column's name in quotes, as in `"code",hours (open;close)`. Then only the separator beside
  the quote fits.

### Time and memory

Everything is held in memory. These kinds of rule can take time that grows with the square of the
rows, and the first can take memory to match:

- A `!=` between records is slow if the rule has several, has three or more records, or needs a
  record with values from both of its own. A rule with two of them took 4 seconds for 8,000 sales at
  two stores.
- A rule with three or more records is slow if it isn't a lookup and its columns have few values.
- Long chains of fills that lead to contradictions are slow, since each new length starts the repair
  again. Carrying a price forward through 100,000 days, with 2% of them given, took 15 seconds.

## Speed

These runs were timed on a machine with four cores, of which gapfill uses one.

| The job | Time | Memory |
|-|-|-|
| The example's two rules, on a million sales at 20,000 stores, with 30% of the regions blank | 2.5 s | 0.75 GB |
| The same, with the stores and regions in groups, or with `--mark` | under 3 s | 0.8 GB |
| A million sales that each need a store in their region, where about a thousand disagree with theirs | 16 s | 1.5 GB |
| A list of 20,000 rows whose code, name and phone decide each other, with 1% of its cells wrong | 0.7 s | 0.05 GB |
| The tax rates of 200,000 sales, looked up by store and product among 100 or 250,000 rates | 2 to 3 s | 0.65 GB |

A contradiction through a needed record makes the repair start again several times, which is why the
third job is slower. A lookup, in which each record of one file leads to one record of each other
file, is quick in any order of the `for` or the files.

## Fine points

NOTES.md has the rules that must always hold, and some smaller points than these.

### Contradictions

A contradiction takes in every cell that a rule links to one of its cells, so contradictions that
share a cell are one. Its values fill no blank, though each still counts for its own record's
conditions. Its blanks stay blank and share one unknown in the output. But in a condition each of
them equals no other cell, however late the contradiction comes to light. A contradiction that rests
on its own blanks being equal is still reported.

If a value that a rule asks of a needed record ends in a contradiction, every cell that asked that
record for it is in the contradiction, whichever rule it asked by, and whether or not the record is
written. That includes a blank, and holds though the contradiction leaves the rule's condition
unmet. A record whose need is met by one in the input isn't drawn in.

The order of the rules doesn't change which cells of your files are filled, with what, or which are
listed. Nor does splitting a rule by the values of a column that has no blanks. The one exception
is the guess among placeholders (see "Limits").

### Placeholders and unknowns

A placeholder isn't written if the other records that are written, before or after it, meet every
need that it does. Where either of two could go, one stays. That changes no fill in your own rows.

A blank needs its record too. A sale whose store is blank gets a store whose code is the same
unknown, unless the rule says `where sale.store is known`.

The unknowns are named `?1`, `?2` and so on, but the names skip any that's the exact text of a value
in your files or rules. unknowns.csv has the same names, with or without `--show-unknowns`.

### Separators

A separator fits a file if the whole file reads with it, without a mistake, as two or more columns.
If just one fits, it's used. If none does, the file is one column or is refused. If several do, the
choice is a guess (see "Limits").

### Groups

A quoted value is read as the column that it's set against is. What's blank is decided first, so
with `--blank NA`, `na` is still a value. A contradiction counts a value's spellings together, and
shows each cell or quoted value in its own.

A filled cell, in a placeholder too, gets the first of these spellings that exists. Ties go to the
first in code point order.

1. The first text of its value's `same` list.
2. The spelling that its own column has most often in the input.
3. The one that the group's columns have most often.
4. The value as a rule quotes it for that group.

The rules are refused if one compares or equates a group's column with a column outside that group,
if a column is named twice among the groups, if two lists of a group share a value, or if a list has
a blank.

### The column for marks

The column goes last, after the file's separator, or a comma in a file of one column. If a file
already has a column with exactly that name, that one is used, wherever it stands. A value in it is
never overwritten, so an earlier run's `placeholder` stays, even if this run fills a cell of that
row.

The repair goes as if the column weren't there. A rule or a group that names it is refused. Its
empty cells aren't unknowns, and marks aren't fills, so neither is in the summary or the reports,
and `--show-unknowns` skips it. NAME can't be empty or all spaces.

## Finding your way in the code

main.stet reads the files and the rules, and hands them to report.stet, which runs the repair and
writes the output's text. repair.stet runs passes of chase.stet until holds.stet finds nothing to
revise, and pruning.stet then chooses the placeholders to write. The terms for a needed record are
explained at the top of needs.stet.

Tests are filed by subject in src/. The scripts in test/ run the built program, and test/large/ has
one for each large input.
