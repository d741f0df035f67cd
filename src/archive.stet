// Saves each finished batch in a folder, as batch-1.json, batch-2.json and so on.
import io
import ./roast { Roast }

// `name` is the file that this batch was given, once it has one.
data Entry { roast: Roast, name: Text? = none, is_saved: Bool = false }

// The entries are keyed by their batches' numbers in this run.
pub type Archive { entries: Map<Int, Entry> = Map() }

pub fn Archive.new() -> Archive { Archive {} }

// Notes a finished roast for the next `save`. If that batch's marks have been corrected, this
// replaces what was noted before.
pub fn Archive.keep(edit self, batch: Int, roast: Roast) {
  known: read Entry? = @entries.get(batch)
  if known is some(entry) and entry.roast == roast { return }
  @entries[batch] = Entry { roast, name: known?.name }
  @entries.retain((number, entry) => number == batch or not entry.is_saved)
}

// Returns the name of the file that has this batch as it was last noted.
pub fn Archive.saved_name(self, batch: Int) -> Text? {
  entry = try @entries.get(batch)
  if entry.is_saved { entry.name } else { none }
}

pub fn Archive.unsaved(self) -> List<Roast> {
  @entries.filter_map((_, entry) => if entry.is_saved { none } else { entry.roast })
}

// After a failure, the next call tries again.
pub fn Archive.save(edit self, folder: Path) {
  for _, edit entry in @entries {
    if entry.is_saved { continue }
    io.make_folders(folder)
    contents = entry.roast.to_json()
    if entry.name is some(name) {
      io.save("{folder}/{name}", contents)
    } else {
      entry.name = save_under_new_name(folder, contents)
    }

    entry.is_saved = true
  }
}

// Numbers carry on from the highest in the folder. Another roaster may share it, so a name that
// was free a moment ago may be taken.
fn save_under_new_name(folder: Path, contents: Str) -> Text {
  var number = Int(io.list_names(folder).filter_map(name => batch_number(name)).max() else 0)
  loop {
    number += 1
    name = "batch-{number}.json"
    io.save_new("{folder}/{name}", contents) catch io.Error { reason: :exists, .. } { continue }
    return name
  }
}

fn batch_number(name: Str) -> u32? {
  u32.of(try (try (try name.strip_prefix("batch-")).strip_suffix(".json")).parse_digits(10))
}
