import file_details
import system { FakeDisk }

with Fs, Disk, FileInfo, FileControl = FakeDisk.new()

fn add_to(path: Path, text: Str) {
  Place.find(path).update((old_file, add) => {
    if old_file is some(file) { add(file.read_all()) }
    _ = tasks.sleep(1s)
    add(text)
  })
}

test "updates that overlap are all kept, by any name, even if the file is new" {
  file_details.make_symlink("file", "link")
  simulate(only: [], () => {
    _ = tasks.all(() => add_to("file", "a"), () => add_to("link", "b"), () => add_to("./file", "c"))
  })

  expect io.read("file").sorted() == "abc".bytes and io.list_names(".") == ["file", "link"]
}

test "a full disk leaves the old file, and no draft" {
  add_to("file", "old")
  Fs.free_bytes = 4
  expect add_to("file", "new") fails io.Error { reason: :full, .. }
  expect io.read_text("file") == "old" and io.list_names(".") == ["file"]
}

type Meddling = create | extend | replace

test "what another program does to the file meanwhile isn't undone" {
  meddling = each(Meddling.all)
  if meddling is not :create { io.save("file", "old") }
  io.save("other", "new")
  expect Place.find("file").update((_, add) => {
    add("ours")
    match meddling {
      :create | :replace => io.rename("other", "file")
      :extend => io.open_to_write("file").add("new")
    }
  }) fails io.Error { reason: :changed, .. }

  match meddling {
    :create | :replace => expect io.read_text("file") == "new"
    :extend => expect io.read_text("file") == "oldnew"
  }
}

test "a file that's removed meanwhile isn't brought back" {
  io.save("file", "old")
  expect Place.find("file").update((_, _) => io.remove("file")) fails Moved { name: "file" }
  expect io.list_names(".") == []
}

test "a disk that can't sync a folder can still be updated" {
  Fs.can_sync_folders = false
  add_to("file", "new")
  expect io.read_text("file") == "new"
}

test "a file can be updated in a folder that this user may write but not read" {
  io.make_folders("drop")
  file_details.chmod("drop", 0o333)
  for text in ["old", "new"] { add_to("drop/file", text) }
  expect io.read_text("drop/file") == "oldnew"
}

test "a new hard link doesn't stop an update, and keeps the old file" {
  io.save("file", "old")
  Place.find("file").update((_, add) => {
    file_details.make_hard_link("file", "backup")
    add("new")
  })

  expect io.read_text("file") == "new" and io.read_text("backup") == "old"
}
