// Saves each finished batch in a folder, as batch-1.json, batch-2.json and so on.
import io
import ./roast { Roast }

// How long to wait while another roaster saves under the same name.
const turn_timeout = 500ms

// The file that a batch was given, and what was last saved in it.
data Saved { name: Text, contents: Text }

data Entry { roast: Roast, file: Saved? = none, is_saved: Bool = false }

// The entries are keyed by their batches' numbers in this run.
pub type Archive { entries: Map<Int, Entry> = Map() }

pub fn Archive.new() -> Archive { Archive {} }

// Notes a finished roast for the next `save`. If that batch's marks have been corrected, this
// replaces what was noted before.
pub fn Archive.keep(edit self, batch: Int, roast: Roast) {
  // A roast that's new or corrected is left to be saved.
  claim @entries.get(batch) is some(entry)
    and entry.roast == roast
    and (not entry.is_saved or identical((old @entries).get(batch), some(entry)))

  // **No other batch is dropped before it's saved.**
  claim every other, entry in old @entries {
    other == batch or entry.is_saved or identical(@entries.get(other), some(entry))
  }

  known: read Entry? = @entries.get(batch)
  if known is some(entry) and entry.roast == roast { return }
  @entries[batch] = Entry { roast, file: known?.file }
  @entries.retain((number, entry) => number == batch or not entry.is_saved)
}

// Returns the name of the file that has this batch as it was last noted.
pub fn Archive.saved_name(self, batch: Int) -> Text? {
  entry = try @entries.get(batch)
  if entry.is_saved { entry.file?.name } else { none }
}

pub fn Archive.unsaved(self) -> List<Roast> {
  @entries.filter_map((_, entry) => if entry.is_saved { none } else { entry.roast })
}

// After a failure, the next call tries again.
pub fn Archive.save(edit self, folder: Path) {
  // **No roast replaces another.** It writes only to a free name, or by `correct`.
  claim never uses files except [files.read, io.make_folders, io.save_new, correct]

  // The screen waits for this, so it never waits long for another program's turn at a file.
  claim before io.save_new(wait: wait) { wait <= 500ms }
  claim before io.update(wait: wait) { wait <= 500ms }

  // Whatever fails, no roast is forgotten. If nothing does, they're all saved.
  claim every batch: Int {
    identical(@entries.get(batch)?.roast, (old @entries).get(batch)?.roast)
  }

  claim if succeeds {
    every _, entry in @entries { entry.is_saved }
  }

  for _, edit entry in @entries {
    if entry.is_saved { continue }
    io.make_folders(folder)
    contents = entry.roast.to_json()
    name = if entry.file is some(file)
        and correct("{folder}/{file.name}", file.contents, contents) {
      file.name
    } else {
      save_under_new_name(folder, contents)
    }

    entry.file = Saved { name, contents }
    entry.is_saved = true
  }
}

// Returns false if the file doesn't hold `ours`. It may have been moved away to be a favorite, and
// another roast may have its name by now. A failure counts as false too, since a new name may
// work, unless it's the whole disk that's full.
fn correct(file: Path, ours: Str, contents: Str) -> Bool {
  claim never uses files except [io.update]
  claim if succeeds and result { replacement(ours: ours) returned _ }

  io.update(file, wait: turn_timeout, found => replacement(found, ours, contents)) catch e {
    if e is io.Error(problem) and problem.reason is :full { fail problem }
    return false
  }

  true
}

type NotOurs {}

fn replacement(found: [u8]?, ours: Str, contents: Str) -> List<u8> {
  claim succeeds == (found is some(held) and held == ours.bytes)

  if found is some(held) and held == ours.bytes { copy contents.bytes } else { fail NotOurs {} }
}

// Numbers carry on from the highest in the folder. Another roaster may share it, so a name that
// was free a moment ago may be taken.
fn save_under_new_name(folder: Path, contents: Str) -> Text {
  var number = Int(io.list_names(folder).filter_map(name => batch_number(name)).max() else 0)
  loop {
    number += 1
    name = "batch-{number}.json"
    io.save_new("{folder}/{name}", contents, turn_timeout) catch io.Error { reason: :exists, .. } {
      continue
    }

    return name
  }
}

fn batch_number(name: Str) -> u32? {
  u32.of(try (try (try name.strip_prefix("batch-")).strip_suffix(".json")).parse_digits(10))
}
