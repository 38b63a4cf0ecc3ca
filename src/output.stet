// Saves the output folder, whole or not at all.
import file_details
import file_trees
import io
import system
import unix { FileInfo }

// `name` is a path inside the output folder.
pub data File { name: Text, text: Text }

// The repaired files have a folder of their own, so that no input's name can clash with a report's.
pub const repaired_folder = "repaired"

pub type Listing = reasons | contradictions | placeholders | unknowns | spellings

pub fn Listing.file_name(self) -> Text { "{@name}.csv" }

// Returns the reports that a run writes.
pub fn listings(has_groups: Bool) -> List<Listing> {
  Listing.all.filter(listing => has_groups or listing != :spellings)
}

// Returns whether a folder holds just what a run writes, and so is safe to replace.
pub fn is_earlier_output(folder: Path) -> Bool {
  names = Set.of(io.list_names(folder))
  has_groups = names.has(Listing.spellings.file_name())
  var expected = listings(has_groups).map(listing => listing.file_name())
  expected.push(repaired_folder)
  names == Set.of(expected)
}

// The output is put in place whole, under a name of its own in a folder that exists.
pub type Obstacle = no_name | link | no_parent

// Returns what would keep `save` from putting a folder at this path, whatever is in it now.
pub fn find_obstacle(folder: Path) -> Obstacle? {
  if folder.name() is none { return :no_name }
  if file_details.metadata(folder, follow: false)?.kind == :link { return :link }

  // The limits don't let the program read the parent, but they do let it be opened for this name.
  if FileInfo.open_parent(folder, :read) is :failed(:missing) { return :no_parent }
  none
}

pub fn save(folder: Path, files: [File], replace: Bool) {
  options = system.TreeOptions {
    max_total_bytes: Size.largest(),
    mode: 0o666,
    allow_control_chars: true,
    allow_empty_target: true,
    replace_target: replace,
  }

  file_trees.save_tree_with(folder, options, (edit tree) => {
    tree.add_folder(repaired_folder)
    for file in files { tree.add_file(file.name, add => add(file.text)) }
  })
}
