# Notes

## Open questions about the spec
None.

## Questions that the owner has settled
- **Does a record with a blank "already meet" a rule?** No. A store whose code is blank might be
  store S9, but nothing says so, and so a sale at S9 gets a placeholder.
- **Does a sale whose store is blank need a store record?** Yes: it gets a placeholder whose code is
  the same unknown. A rule can opt out with `where sale.store is known`.
- **How far does "neither is chosen" go?** No blank that is linked to both values gets either, even
  if a thousand cells say one and a single cell says the other. But a value in the input still
  counts for its own record, so other rules' conditions can match it.
- **Does a cell that's already in a contradiction ask a needed record for its value?** No. A sale
  that disagrees with its own refund is reported for that, and isn't drawn into its store's
  contradiction as well.
- **What if the rules would create records for ever?** They are refused before anything is done.
  The test looks at the rules alone, so it also refuses some that would stop on the data at hand.
- **Which does a record with a disputed cell ask, if several placeholders would do?** Any choice is
  a guess, so one simple rule is enough. README.md gives it.
- **Is a contradiction dropped when it rests on a blank that stays blank?** Not always: it may still
  be reported.
- **Is an empty line in a file of one column a blank?** No. It's skipped, as in any other file, and
  only `""` is a blank.
- **Does repairing the output again add nothing?** It may add a placeholder for each blank key. A
  rule can avoid that with `is known`.
- **Does a value that's quoted in a condition count for how a fill is spelled?** Yes. If no list and
  no cell spells a value, a fill gets the first in code point order of all its quotes for that
  group, in conditions and conclusions alike, however often each is used.
- **Is a zero-width character white space, for `ignoring spaces`?** No, though a cell that has
  nothing else is a blank. White space is Unicode's, so it includes a no-break space.
- **Should a run replace what a row already has in the `--mark` column?** No. Last week's
  `placeholder` stays when this week fills one of its cells, and a note of my own stays too.

## Rules that must always hold
1. A value that was in my files is never overwritten.
2. When my rules equate two different values, I'm told where both came from, and neither fills a
   blank that is linked to them, or fills anything else by way of that blank.
3. A placeholder is created only when no existing record already meets the rule.
4. Every filled cell has a reason, which leads back to a value in my files or my rules.
5. The repair ends, and when it does, every rule holds except where a contradiction is reported.
6. My input files are never touched, and I get all of the output or none of it.
7. A cell that a contradiction lists is never filled, and no blank gets its value from one.
8. If a rule that needs a record fails for one of my records in the repaired files, a contradiction
   names the cell at fault, in that record or in the rule.
9. A cell of my files is listed at most once among the contradictions, and a blank has a
   contradiction's number among the unknowns exactly when that contradiction lists it.
10. Reordering my rules, or splitting one by the values of a column that has no blanks, doesn't
    change which cells of my files are filled, with what, or which are listed. The one limit is the
    guess among placeholders that README.md gives.
11. An output folder that's given as `.` or as a link, or whose parent is missing, is refused before
    the repair starts, and nothing is written.
12. Apart from spelling, I get the same fills, placeholders, unknowns and contradictions as if I'd
    retyped each group's values in one spelling.
13. My own cells keep their spelling, and the order of my rows or rules doesn't change how a fill is
    spelled.
14. With `--mark`, no row that a run creates or fills has that column empty.
15. Marking changes no fill, placeholder, unknown or contradiction in my other columns.
16. Nothing is filled or created by taking two of a contradiction's blanks as equal.
17. No placeholder is written that could be left out with its needs still met.
18. A file that just one separator fits is read by it.

## Other rules that a user would notice
- A value that's in a contradiction isn't copied to a placeholder. That column is left out of what
  the rule asks for, so a sale that disagrees with its store's region doesn't get a second store.
  Other rules may still fill the placeholder's cell. If they link it to no value, and to no blank of
  the input, the contradiction lists it. It's also listed if the placeholder is asked for another
  placeholder's unknown as well.
- A placeholder meets no need in a cell that a contradiction left blank, so another record needn't
  match it there to make it needless. One that's only needed by itself, or by placeholders that go
  with it, isn't written either. A reason may still mention one that isn't written, as "a
  provisional record", and in contradictions.csv its row is empty.
- If filling a blank would lead to a contradiction about that same blank, it stays blank, and the
  contradiction is reported, though the repaired files don't show it. Other blanks that such a fill
  would put in dispute may stay blank too, and are reported in the same way. The same goes for
  linked blanks whose being equal would lead to a contradiction about them.
- A contradiction that only a disputed fill led to is normally dropped with that fill. Rarely it's
  still reported, when its blank's value depends on another blank that the same fill put in dispute.
- A cell counts as having asked a needed record if it would have, had the placeholders that are
  contradicted been made last. So a sale that only reaches its store by way of a depot is listed
  too.
- Contradictions are numbered in the order of their first cells in the input.
- The order of the rows doesn't change what rules that equate cells fill. The order of the rows or
  the rules can change which reason is given, and which placeholders are written when several would
  do. Rules that give more columns of a record make their placeholders first.
- Records in the input are never merged or removed, even if they end up the same.
- `?1` in an input is an ordinary value. To repair the output again, leave out `--show-unknowns`.
- An unknown's name also skips a value in the `--mark` column or in a `same` list. It doesn't skip
  the name of a column or a rule, a `--blank` text, or a value that's only another spelling of it.
- The output folder may be missing or empty. It's refused if it holds an input, or if the names at
  its top aren't just those that a run writes, with or without spellings.csv. A path that ends in
  `.` or `..` is refused as `.` is.
- With `ignoring zeros`, `-0` is `0`. `+7`, `7.` and `.5` are only text, and so is `7` with a space
  beside it, unless spaces are ignored too.
- A `same` list may repeat one of its own values, so `same "East", "EAST"` is a way to choose how
  fills are spelled. A list of one text is refused.
- If a rule states one value for one cell in two spellings, a contradiction lists it once, in the
  spelling that was applied first.
- The order of the input, for spellings.csv, is file by file as they're given, and then row by row.
  The same text in two groups is two values there.
- A cell of the `--mark` column that's all spaces, or has a `--blank` text, can be given a mark, and
  otherwise stays as it was. An earlier mark is kept even with `--blank placeholder`.
- The `--mark` column's name is also quoted if gapfill would otherwise take a character in it for
  the file's separator. A file with no header gets one, with just that name.
