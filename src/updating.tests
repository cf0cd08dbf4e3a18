import file_details
import system { FakeDisk }

with Fs, Disk, FileInfo, FileControl = FakeDisk.new()

fn add_to(path: Path, text: Str) {
  update_with(path, add => {
    if io.stat(path) is not none { add(io.read(path)) }
    _ = tasks.sleep(1s)
    add(text)
  })
}

test "updates that overlap are all kept, by any name, even if the file is new" {
  file_details.make_symlink("file", "link")
  simulate(only: [], () => {
    _ = tasks.all(() => add_to("file", "a"), () => add_to("link", "b"), () => add_to("./file", "c"))
  })

  expect io.read("file").sorted() == "abc".bytes and io.list_names(".") == ["file", "link"]
}

test "a full disk leaves the old file, and no draft" {
  add_to("file", "old")
  Fs.free_bytes = 4
  expect add_to("file", "new") fails io.Error { reason: :full, .. }
  expect io.read_text("file") == "old" and io.list_names(".") == ["file"]
}

type Meddling = create | extend | replace | remove

test "what another program does to the file meanwhile isn't undone" {
  meddling = each(Meddling.all)
  if meddling is not :create { io.save("file", "old") }
  io.save("other", "new")
  expect update_with("file", add => {
    add("ours")
    match meddling {
      :create | :replace => io.rename("other", "file")
      :extend => io.open_to_write("file").add("new")
      :remove => io.remove("file")
    }
  }) fails io.Error { reason: :changed, .. }

  match meddling {
    :create | :replace => expect io.read_text("file") == "new"
    :extend => expect io.read_text("file") == "oldnew"
    :remove => expect io.list_names(".") == ["other"]
  }
}
