// What a pass knows about the records at one moment, for the modules that only read that.
import ./classes { Cell, Classes, Reading }
import ./dataset { Dataset, Record, RecordId }
import ./matcher { View }

// `readings` are as the last round left them, while `classes` has this round's links too.
pub data Snapshot {
  dataset: read Dataset,
  readings: [Reading],
  classes: read Classes,
  held: read Set<Cell>,
}

pub fn Snapshot.record(self, id: RecordId) -> read Record { @dataset.records[id] }

pub fn Snapshot.is_input(self, id: RecordId) -> Bool { id < @dataset.input_count }

pub fn Snapshot.row(self, id: RecordId) -> [Reading] { @record(id).row(@readings) }

pub fn Snapshot.view(self, record: Record) -> View { View(record, @readings, @held) }
