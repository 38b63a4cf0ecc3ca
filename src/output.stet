// Saves the output folder, whole or not at all.
import file_trees
import io
import system

// `name` is a path inside the output folder.
pub data File { name: Text, text: Text }

// The repaired files have a folder of their own, so that no input's name can clash with a report's.
pub const repaired_folder = "repaired"

pub type Listing = reasons | contradictions | placeholders | unknowns

pub fn Listing.file_name(self) -> Text { "{@name}.csv" }

// Returns whether a folder holds just what a run writes, and so is safe to replace.
pub fn is_earlier_output(folder: Path) -> Bool {
  var expected = Listing.all.map(listing => listing.file_name())
  expected.push(repaired_folder)
  Set.of(io.list_names(folder)) == Set.of(expected)
}

pub fn save(folder: Path, files: [File], replace: Bool) {
  options = system.TreeOptions {
    max_total_bytes: Size.largest(),
    mode: 0o666,
    allow_control_chars: true,
    allow_empty_target: true,
    replace_target: replace,
  }

  file_trees.save_tree_with(folder, options, (edit tree) => {
    tree.add_folder(repaired_folder)
    for file in files { tree.add_file(file.name, add => add(file.text)) }
  })
}
