import system { FakeDisk }

// Fills the folder with two files that are marked as a run would mark them.
fn plant_result(folder: Path, contents: Str) {
  io.make_folders(folder)
  id = mark.result_id(contents)
  for name in file_names {
    io.save(inside(folder, name), mark.marked(name, contents, id))
  }
}

const staging = Staging { id: "7" }

with Fs, Disk, FileInfo, FileControl = FakeDisk.new()

test "a folder with just the two marked files is an earlier result" {
  plant_result("font/out", "earlier")
  io.save("font/kerning.plist", "earlier")
  confirm_replaceable("font", "out", ["kerning.plist", "./kerning.plist", "groups.plist"])
}

test "a file or a link isn't an earlier result" {
  plant_result("font/real", "earlier")
  io.save("font/file", "mine")
  file_details.make_symlink("real", "font/link")
  expect confirm_replaceable("font", each("file", "link"), []) fails Refusal.not_a_folder
}

test "a folder that holds anything more isn't an earlier result" {
  plant_result("font/out", "earlier")
  name = each("notes.txt", ".hidden")
  io.save(inside("font/out", name), "mine")
  expect confirm_replaceable("font", "out", []) fails Refusal.holds_other(name)
}

test "a .DS_Store that isn't a plain file is mine" {
  plant_result("font/out", "earlier")
  if each(true, false) {
    io.make_folders("font/out/.DS_Store")
  } else {
    file_details.make_symlink("groups.plist", "font/out/.DS_Store")
  }

  expect confirm_replaceable("font", "out", []) fails Refusal.holds_other(".DS_Store")
}

test "a file that can't be read may be mine" {
  plant_result("font/out", "earlier")
  file_details.chmod("font/out/kerning.plist", 0)
  expect confirm_replaceable("font", "out", []) fails Refusal.unreadable("kerning.plist")
}

test "a folder isn't an earlier result unless both of its names are plain files" {
  plant_result("font/out", "earlier")
  io.save("font/mine", "mine")
  name = each("groups.plist", "kerning.plist")
  path = inside("font/out", name)
  io.remove(path)
  match each("missing", "folder", "link") {
    "folder" => io.make_folders(path)
    "link" => file_details.make_symlink("../mine", path)
    else => {}
  }

  expect confirm_replaceable("font", "out", []) fails Refusal.lacks(name)
}

test "a file that the run reads is mine, however it's named" {
  Fs.ignores_case = true
  plant_result("font/out", "earlier")
  file_details.make_symlink("out/kerning.plist", "font/link.plist")
  file_details.make_symlink("out", "font/alias")
  input = each(
    "out/groups.plist",
    "./out//kerning.plist",
    "OUT/Kerning.plist",
    "link.plist",
    "alias/groups.plist",
  )

  expect confirm_replaceable("font", "out", ["glyphs.plist", input]) fails Refusal.holds_input(
    input
  )
}

test "an earlier result that I save in during the replacement is kept whole" {
  plant_result("font/out", "earlier")
  plant_result("font/.draft-7", "new")
  name = each("notes.txt", "groups.plist", "kerning.plist")
  expect replace(
    "font",
    "out",
    staging,
    [],
    _ => {},
    () => io.save("font/.draft-7/{name}", "mine"),
  ) fails Leftover.kept("font/kept-7")
  expect io.read_text("font/kept-7/{name}") == "mine"
  expect file_names.all(file => Fs.files.has("font/kept-7/{file}"))
}

test "a file that's open for writing isn't replaced or removed" {
  plant_result("font/.draft-7", "earlier")
  file = io.open_to_write("font/.draft-7/kerning.plist")
  expect confirm_replaceable("font", ".draft-7", []) fails Refusal.being_written("kerning.plist")
  expect discard("font", staging) == "font/kept-7"
  file.add("mine")
  expect io.read("font/kept-7/kerning.plist").ends_with("mine")
}

test "another run is kept out for as long as the swap may be undone" {
  plant_result("font/out", "earlier")
  plant_result("font/.draft-7", "new")
  replace(
    "font",
    "out",
    staging,
    [],
    _ => {},
    () => {
      expect io.lock("font/", wait: 0s) fails io.Error { reason: :busy, .. }
    },
  )
}
