import system { FakeDisk }
import ./condense { condense }
import ./fake_plists { FakePlists, decoded }
import ./helpers { dict, groups_of, kerning_of, names }
import ./plists { Plists }

with Fs, Disk, FileInfo, FileControl = FakeDisk.new(), Plists = FakePlists {}

fn save_sample() {
  io.make_folders("font")
  condensed = condense(kerning_of(["A Aacute / V W / -80", "T / o / -60"]))
  _ = save("font", "out", condensed, [])
}

test "the classes and their kerning are saved in a new folder" {
  save_sample()
  expect io.list_names("font") == ["out"]
  expect decoded(io.read("font/out/groups.plist"))
    == dict([("public.kern1.A", names("A Aacute")), ("public.kern2.V", names("V W"))])
  expect decoded(io.read("font/out/kerning.plist")) == dict([
    ("T", dict([("o", :integer(-60))])),
    ("public.kern1.A", dict([("public.kern2.V", :integer(-80))])),
  ])
}

test "groups that aren't classes are copied unchanged, and old classes aren't" {
  io.make_folders("font")
  old_groups = groups_of(["public.kern1.old: A T", "round: o A o", "empty:", "public.kern1: T"])
  _ = save("font", "out", condense(kerning_of(["A Aacute / V / -80"])), old_groups)
  expect decoded(io.read("font/out/groups.plist")) == dict([
    ("empty", names("")),
    ("public.kern1", names("T")),
    ("public.kern1.A", names("A Aacute")),
    ("round", names("o A o")),
  ])
}

test "a file that reads back differently is thrown away" {
  Plists.read.answer_next(:ok(dict([])))
  expect save_sample() fails Garbled { .. }
  expect io.list_names("font").is_empty()
}

test "kerning that reads back with one other number is thrown away" {
  Plists.read.answer_next(:ok(dict([
    ("public.kern1.A", names("A Aacute")),
    ("public.kern2.V", names("V W")),
  ])))
  Plists.read.answer_next(:ok(dict([
    ("T", dict([("o", :integer(-60))])),
    ("public.kern1.A", dict([("public.kern2.V", :integer(80))])),
  ])))

  expect save_sample() fails Garbled { name: "kerning.plist" }
  expect io.list_names("font").is_empty()
}

test "a folder that's already there is left alone" {
  io.make_folders("font/out")
  io.save("font/out/kerning.plist", "mine")
  expect save_sample() fails io.Error { reason: :exists, .. }
  expect io.list_names("font") == ["out"] and io.read_text("font/out/kerning.plist") == "mine"
}

test "a folder that has the draft's name isn't used or removed" {
  mine = "font/.draft-0000000000000007"
  Fs.files["{mine}/groups.plist"] = copy "mine".bytes
  Random.below.answer_next(7)
  expect save_sample() fails io.Error { reason: :exists, .. }
  expect Fs.files["{mine}/groups.plist"] == "mine".bytes and not io.exists("font/out")
}
