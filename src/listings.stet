// Chooses the lines of the reports that go with the repaired files.
part of report

// A line of contradictions.csv. `position` is its contradiction's.
data Entry { position: Size, party: Party }

fn header(listing: Listing) -> List<Text> {
  match listing {
    :reasons => ["table", "row", "column", "value", "source", "reason"]
    :contradictions => ["contradiction", "value", "table", "row", "column", "reason"]
    :placeholders => ["table", "row", "rule", "needed_by"]
    :unknowns => ["table", "row", "column", "unknown", "contradiction"]
    :spellings => ["value", "spelling", "table", "column", "cells"]
  }
}

spec fn csv_line(cells: [Text]) -> [u8] { csv.format_row(cells, cells.size, ',') + "\n".bytes }

fn Report.listing_text(self, listing: Listing) -> Text {
  // After its header, a report has a line for each of its items, and nothing else.
  claim result.bytes
    == csv_line(header(listing)) + match listing {
      :reasons => @filled_cells().flat_map(cell => csv_line(@reason_line(cell)))
      :contradictions => @entries().flat_map(entry => csv_line(@contradiction_line(entry)))
      :placeholders => @placeholders.flat_map(kept => csv_line(@placeholder_line(kept)))
      :unknowns => @cells_left().flat_map(cell => csv_line(@unknown_line(cell)))
      :spellings => @inputs.spellings.tallies().flat_map(tally => csv_line(@spelling_line(tally)))
    }

  match listing {
    :reasons => csv_text(header(listing), @filled_cells(), cell => @reason_line(cell))
    :contradictions => csv_text(header(listing), @entries(), entry => @contradiction_line(entry))
    :placeholders => csv_text(header(listing), @placeholders, kept => @placeholder_line(kept))
    :unknowns => csv_text(header(listing), @cells_left(), cell => @unknown_line(cell))
    :spellings =>
      csv_text(header(listing), @inputs.spellings.tallies(), tally => @spelling_line(tally))
  }
}

fn csv_text<T>(names: [Text], items: [T], line: fn(T) -> List<Text>) -> Text {
  claim result.bytes == csv_line(names) + items.flat_map(item => csv_line(line(item)))

  var writer = csv.Writer.for_programs(',', line_ending: :lf)
  writer.write_row(names)
  for at, item in items {
    invariant writer.pending_text()
      == csv_line(names) + items[..at].flat_map(done => csv_line(line(done)))

    writer.write_row(line(item))
  }

  writer.take_text()
}

fn Report.filled_cells(self) -> List<Cell> {
  claim every cell in result { @is_filled(cell) }
  claim every cell in @blanks() { result.has(cell) or not @is_filled(cell) }

  @blanks().filter(cell => @unknown_in(cell) is none)
}

fn Report.cells_left(self) -> List<Cell> {
  claim every cell in result { not @is_filled(cell) }
  claim every cell in @blanks() { result.has(cell) or @is_filled(cell) }

  @blanks().filter(cell => @unknown_in(cell) is not none)
}

fn Report.reason_line(self, cell: Cell) -> List<Text> {
  claim result.size == 6 and result[..3] == @address(cell)
  claim @is_filled(cell) and @may_say(cell, result[3], show_unknowns: false)
  claim result[4] == @cell_name(@repair.reason_for(cell).source)
  claim result[5] == @explain(@repair.reason_for(cell).step)

  value = @new_text(cell, show_unknowns: false) else panic("the cell was filled")
  reason = @repair.reason_for(cell)
  @address(cell) + [value, @cell_name(reason.source), @explain(reason.step)]
}

fn Report.entries(self) -> List<Entry> {
  // No cell is listed twice, none that's listed is filled, and each is shown with its own value.
  claim result.all_distinct(entry => entry.party.step.cell)
  claim every entry in result {
    @is_true_entry(entry) and not @is_filled(entry.party.step.cell)
  }

  // Every cell that's linked to two different values is listed.
  claim every cell, place in @repair.dataset.places {
    if @repair.pass.classes.clashes(cell) and place is not :copied(_) {
      any entry in result { entry.party.step.cell == cell }
    }
  }

  var all = List<Entry>()
  for position, contradiction in @repair.contradictions {
    invariant all.all_distinct(entry => entry.party.step.cell)
    invariant every entry in all { entry.position < position and @is_true_entry(entry) }
    invariant every earlier in 0..position {
      every party in @repair.contradictions[earlier].parties {
        any entry in all { entry.party.step.cell == party.step.cell }
      }
    }

    parties = in_order(contradiction)
    prove parties.all_distinct(party => party.step.cell)
    more = parties.map(party => Entry { position, party })
    prove every entry in more { @is_true_entry(entry) }
    prove every party in contradiction.parties {
      any entry in more { entry.party.step.cell == party.step.cell }
    }

    all.append(more)
  }

  prove every cell, place in @repair.dataset.places {
    if @repair.pass.classes.clashes(cell) and place is not :copied(_) {
      @repair.disputes.position(@repair.pass.classes.leaders[cell]) is some(at)
        and @repair.contradictions[at].lists(cell)
    }
  }

  all
}

spec fn Report.is_true_entry(self, entry: Entry) -> Bool {
  cell = entry.party.step.cell
  @repair.dataset.given.get(cell) == some(entry.party.value)
    and @repair.disputes.position(@repair.pass.classes.leaders[cell]) == entry.position
}

// Returns the parties side by side, and the blanks last.
fn in_order(contradiction: Contradiction) -> List<Party> {
  claim is_permutation(result, contradiction.parties)

  ranked = Set.of(sides(contradiction).map(side => some(side.0)))
  var parties = copy contradiction.parties
  parties.sort_by_int(party => ranked.position(party.value) else ranked.size)
  parties
}

fn Report.contradiction_line(self, entry: Entry) -> List<Text> {
  claim result.size == 6 and result[0] == "{entry.position + 1}"
  claim if entry.party.value is some(value) {
    @is_written_as(value, result[1], @home_of(entry.party.step))
  } else {
    result[1] == ""
  }

  claim result[2..5] == @address(entry.party.step.cell)

  spelling = entry.party.value.map(given => @own_spelling(entry.party.step, given))
  value = if spelling is some(typed) { @inputs.values.text(typed) } else { "" }
  var line: List<Text> = ["{entry.position + 1}", value]
  line.append(@address(entry.party.step.cell))
  line.push(@describe(entry.party.step))
  line
}

fn Report.placeholder_line(self, kept: Kept) -> List<Text> {
  [
    @table_of(kept.record).name,
    @row_text(kept.record),
    @inputs.rules[kept.cause.rule].name,
    @record_names(kept.cause),
  ]
}

fn Report.unknown_line(self, cell: Cell) -> List<Text> {
  claim result.size == 5 and result[..3] == @address(cell)
  claim not @inputs.values.has(result[3])

  // A blank has a contradiction's number just when that contradiction lists it.
  claim every entry in @entries() {
    if entry.party.step.cell == cell { result[4] == "{entry.position + 1}" }
  }

  claim if @repair.dataset.places[cell] is :slot(_, _) {
    result[4] == "" or any entry in @entries() { entry.party.step.cell == cell }
  }

  leader = @unknown_in(cell) else panic("the cell was left blank")
  number = if @repair.contradiction_of(cell) is some(position) { "{position + 1}" } else { "" }
  @address(cell) + [@unknown_name(leader), number]
}

fn Report.spelling_line(self, tally: Tally) -> List<Text> {
  input = @inputs.tables[tally.use.column.table]
  [
    "{tally.position + 1}",
    @inputs.values.text(tally.use.spelling),
    input.name,
    input.columns[tally.use.column.column],
    "{tally.cells}",
  ]
}
