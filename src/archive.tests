import file_details
import system { FakeDisk }
import tasks
import ./samples { finished, healthy, logged }

with Fs, Disk, FileInfo, FileControl = FakeDisk.new()

fn tipped_at(second: Int) -> Roast { finished(logged(healthy, interval: 10), tipped: second) }

fn saved(number: Int) -> Roast { Roast.from_json(io.read("roasts/batch-{number}.json")) }

test "each batch gets the next number, and a correction replaces only its own file" {
  Fs.files["roasts/batch-9.json"] = copy "my favorite".bytes
  var archive = Archive.new()
  for (batch, second) in [(1, 600), (2, 610), (2, 605)] {
    archive.keep(batch, tipped_at(second))
    expect archive.saved_name(batch) is none
    archive.save("roasts")
  }

  expect io.list_names("roasts") == ["batch-10.json", "batch-11.json", "batch-9.json"]
  expect saved(10) == tipped_at(600) and saved(11) == tipped_at(605)
  expect Fs.files["roasts/batch-9.json"] == "my favorite"
  expect archive.saved_name(2) == "batch-11.json"
}

test "a correction doesn't replace a roast that has taken over its file's name" {
  var ours = Archive.new(), theirs = Archive.new()
  ours.keep(1, tipped_at(600))
  ours.save("roasts")
  io.rename("roasts/batch-1.json", "roasts/best.json")
  theirs.keep(1, tipped_at(620))
  theirs.save("roasts")

  ours.keep(1, tipped_at(601))
  ours.save("roasts")
  expect saved(1) == tipped_at(620) and saved(2) == tipped_at(601)
  expect ours.saved_name(1) == "batch-2.json"
}

test "a correction doesn't replace a roast that takes its file's name while it's being saved" {
  var ours = Archive.new()
  ours.keep(1, tipped_at(600))
  ours.save("roasts")
  ours.keep(1, tipped_at(601))
  delay = 1ms * each(0..8)
  names = simulate(only: [], () => tasks.map([true, false], is_ours => {
    var archive = if is_ours { copy ours } else { Archive.new() }
    if not is_ours {
      _ = tasks.sleep(delay)
      io.rename("roasts/batch-1.json", "roasts/best.json") catch _ {}
      archive.keep(1, tipped_at(620))
    }

    archive.save("roasts") catch _ {}
    archive.saved_name(1)
  }))

  if names[1] is some(file) { expect Fs.files["roasts/{file}"] == tipped_at(620).to_json() }
}

test "a correction is saved though its file has gone" {
  var archive = Archive.new()
  archive.keep(1, tipped_at(600))
  archive.save("roasts")
  io.remove_tree("roasts")
  archive.keep(1, tipped_at(601))
  archive.save("roasts")
  expect saved(1) == tipped_at(601)
}

test "a file that's been made read-only doesn't keep later batches from being saved" {
  var archive = Archive.new()
  archive.keep(1, tipped_at(600))
  archive.save("roasts")
  file_details.chmod("roasts/batch-1.json", 0o444)
  archive.keep(1, tipped_at(601))
  archive.keep(2, tipped_at(610))
  archive.save("roasts") catch _ {}
  expect archive.saved_name(2) is not none
}

type Mishap = removed | emptied | read_only | unreadable | made_a_folder | linked_to_itself

fn Mishap.befall(self, file: Path) {
  if self is :removed | :made_a_folder | :linked_to_itself { io.remove(file) }
  match self {
    :removed => {}
    :emptied => io.save(file, "")
    :read_only => file_details.chmod(file, 0o444)
    :unreadable => file_details.chmod(file, 0)
    :made_a_folder => io.make_folders(file)
    :linked_to_itself => file_details.make_symlink("batch-1.json", file)
  }
}

test "whatever has become of its file, a correction is saved, and so is the next batch" {
  var archive = Archive.new()
  archive.keep(1, tipped_at(600))
  archive.save("roasts")
  each(Mishap.all).befall("roasts/batch-1.json")
  archive.keep(1, tipped_at(601))
  archive.keep(2, tipped_at(610))
  archive.save("roasts")
  for roast in [tipped_at(601), tipped_at(610)] {
    expect Fs.files.any((_, contents) => contents == roast.to_json())
  }
}

test "a disk that's full for a moment doesn't give a batch a second file" {
  var archive = Archive.new()
  archive.keep(1, tipped_at(600))
  archive.save("roasts")
  archive.keep(1, tipped_at(601))
  Disk.write_at.answer_next(:failed(:full))
  for _ in 0..2 {
    archive.save("roasts") catch _ {}
  }

  expect io.list_names("roasts") == ["batch-1.json"] and saved(1) == tipped_at(601)
}

test "batches wait until there's room on the disk" {
  var archive = Archive.new()
  Fs.free_bytes = 0
  archive.keep(1, tipped_at(600))
  archive.keep(2, tipped_at(610))
  expect archive.save("roasts") fails io.Error { reason: :full, .. }
  expect archive.unsaved().size == 2

  Fs.free_bytes = 1_000_000
  archive.save("roasts")
  expect archive.unsaved().is_empty() and saved(1) == tipped_at(600) and saved(2) == tipped_at(610)
}

test "a roaster whose save hangs doesn't freeze the others" {
  waits = simulate(replay: "lost_request(Disk.publish, 1)", () => tasks.map([600, 610], end => {
    start = Clock.monotonic()
    var archive = Archive.new()
    archive.keep(1, tipped_at(end))
    archive.save("roasts") catch _ {}
    Clock.monotonic() - start
  }))

  expect waits.any(wait => wait > 10s) and waits.any(wait => wait < 1s)
}

test "roasters that save at once never replace each other, whatever fails" {
  ends = [600, 610, 620]
  said_saved = simulate(() => tasks.map(ends, end => {
    var archive = Archive.new()
    archive.keep(1, tipped_at(end))
    archive.save("roasts") catch _ {}
    archive.saved_name(1)
  }))

  for roaster, name in said_saved {
    if name is some(file) {
      expect Fs.files["roasts/{file}"] == tipped_at(ends[roaster]).to_json()
    }
  }
}
