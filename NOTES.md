# Notes

## Open questions about the spec
None.

## Rules that must always hold
1. A value that was in my files is never overwritten or respelled.
2. When my rules equate two different values, I'm told where both came from, and neither is chosen,
   even if a thousand cells say one and a single cell says the other. A cell that a contradiction
   lists is never filled, and no blank gets its value from one. Nothing is filled or created by way
   of a contradiction's blank, or by taking two of them as equal.
3. A placeholder is created only when no existing record already meets the rule, and none is written
   that could be left out with its needs still met.
4. Every filled cell has a reason, which leads back to a value in my files or my rules.
5. The repair ends, and when it does, every rule holds except where a contradiction is reported. If
   a rule that needs a record fails for one of my records in the repaired files, a contradiction
   names the cell at fault, in that record or in the rule.
6. My input files are never touched, and I get all of the output or none of it. An output folder
   that's given as `.` or as a link, or whose parent is missing, is refused before the repair
   starts, and nothing is written.
7. A cell of my files is listed at most once among the contradictions, and a blank has a
   contradiction's number among the unknowns exactly when that contradiction lists it.
8. Reordering my rules, or splitting one by the values of a column that has no blanks, doesn't
   change which cells of my files are filled, with what, or which are listed. The one exception is
   the guess among placeholders, which is among README.md's limits.
9. Apart from spelling, I get the same fills, placeholders, unknowns and contradictions as if I'd
   retyped each group's values in one spelling. The order of my rows or rules doesn't change how a
   fill is spelled.
10. With `--mark`, no row that a run creates or fills has that column empty, and marking changes no
    fill, placeholder, unknown or contradiction in my other columns.
11. A file that just one separator fits is read by it.

## Other rules that a user would notice

### Placeholders
- A record with a blank doesn't meet a need for a value. A store whose code is blank might be store
  S9, but nothing says so, and so a sale at S9 gets a placeholder.
- A value that's in a contradiction isn't copied to a placeholder. That column is left out of what
  the rule asks for, so a sale that disagrees with its store's region doesn't get a second store.
  Other rules may still fill the placeholder's cell. If they link it to no value, and to no blank of
  the input, the contradiction lists it. It's also listed if the placeholder is asked for another
  placeholder's unknown as well.
- A placeholder meets no need in a cell that a contradiction left blank, so another record needn't
  match it there to make it needless. One that's only needed by itself, or by placeholders that go
  with it, isn't written either. A reason may still mention one that isn't written, as "a
  provisional record", and in contradictions.csv its row is empty.
- Records in the input are never merged or removed, even if they end up the same.

### Contradictions
- If filling a blank would lead to a contradiction about that same blank, it stays blank, and the
  contradiction is reported, though the repaired files don't show it. Other blanks that such a fill
  would put in dispute may stay blank too, and are reported in the same way. The same goes for
  linked blanks whose being equal would lead to a contradiction about them.
- A contradiction that only a disputed fill led to is normally dropped with that fill. Rarely it's
  still reported, when its blank's value depends on another blank that the same fill put in dispute.
- A cell that's already in a contradiction asks no needed record for its value. So a sale that
  disagrees with its own refund is reported for that, and isn't drawn into its store's
  contradiction.
- A cell counts as having asked a needed record if it would have, had the placeholders that are
  contradicted been made last. So a sale that only reaches its store by way of a depot is listed
  too.
- Contradictions are numbered in the order of their first cells in the input.

### Order
- Apart from the guess among placeholders, the order of the rows doesn't change what rules that
  equate cells fill.
- The order of the rows or the rules can change which reason is given, and which placeholders are
  written when several would do. Rules that give more columns of a record make their placeholders
  first.

### Files and folders
- An empty line is skipped, even in a file of one column. A blank there is written as `""`.
- An unknown's name also skips a value in the `--mark` column or in a `same` list. It doesn't skip
  the name of a column or a rule, a `--blank` text, or a value that's only another spelling of it.
- An output folder that isn't empty is refused if the names at its top aren't just those that a run
  writes, with or without spellings.csv. A path that ends in `.` or `..` is refused as `.` is.

### Spellings
- With `ignoring spaces`, white space is Unicode's, so it includes a no-break space. A zero-width
  character isn't white space, though a cell that has nothing else is a blank.
- With `ignoring zeros`, `-0` is `0`. `+7`, `7.` and `.5` are only text, and so is `7` with a space
  beside it, unless spaces are ignored too.
- A `same` list may repeat one of its own values, so `same "East", "EAST"` is a way to choose how
  fills are spelled. A list of one text is refused.
- When a fill is spelled as a rule quotes it, the quotes in conditions and in conclusions count
  alike, however often each is used.
- If a rule states one value for one cell in two spellings, a contradiction lists it once, in the
  spelling that was applied first.
- spellings.csv lists the values in the order of the input, which is file by file as they're given,
  and then row by row. The same text in two groups is two values there.

### Marks
- A cell of the `--mark` column that's all spaces, or has a `--blank` text, can be given a mark, and
  otherwise stays as it was. An earlier mark is kept even with `--blank placeholder`.
- The `--mark` column's name is also quoted if gapfill would otherwise take a character in it for
  the file's separator. A file with no header gets one, with just that name.
