import file_details
import system { FakeDisk }
import ./condense { condense }
import ./fake_plists { FakePlists, decoded }
import ./helpers { dict, groups_of, kerning_of, names, result_in }
import ./leftover { Leftover }
import ./plists { Plists }

with Fs, Disk, FileInfo, FileControl = FakeDisk.new(), Plists = FakePlists {}

fn save_sample() {
  io.make_folders("font")
  condensed = condense(kerning_of(["A Aacute / V W / -80", "T / o / -60"]))
  save("font", "out", condensed, [], :refuse, _ => {}, _ => {})
}

data LostReport {}

fn replace_sample(can_announce: Bool = true) {
  condensed = condense(kerning_of(["A / V / -10"]))
  save(
    "font",
    "out",
    condensed,
    [],
    :replace([]),
    _ => {},
    _ => {
      if not can_announce { fail LostReport {} }
    },
  )
}

test "the classes and their kerning are saved in a new folder" {
  save_sample()
  expect io.list_names("font") == ["out"]
  expect decoded(io.read("font/out/groups.plist"))
    == dict([("public.kern1.A", names("A Aacute")), ("public.kern2.V", names("V W"))])
  expect decoded(io.read("font/out/kerning.plist")) == dict([
    ("T", dict([("o", :integer(-60))])),
    ("public.kern1.A", dict([("public.kern2.V", :integer(-80))])),
  ])
}

test "groups that aren't classes are copied unchanged, and old classes aren't" {
  io.make_folders("font")
  old_groups = groups_of(["public.kern1.old: A T", "round: o A o", "empty:", "public.kern1: T"])
  save(
    "font",
    "out",
    condense(kerning_of(["A Aacute / V / -80"])),
    old_groups,
    :refuse,
    _ => {},
    _ => {},
  )
  expect decoded(io.read("font/out/groups.plist")) == dict([
    ("empty", names("")),
    ("public.kern1", names("T")),
    ("public.kern1.A", names("A Aacute")),
    ("round", names("o A o")),
  ])
}

fn read_back_next(value: Value) {
  Plists.read.answer_next(:ok((value, plists.Version { stamp: "" })))
}

test "a file that reads back differently is thrown away" {
  read_back_next(dict([]))
  expect save_sample() fails Garbled { .. }
  expect io.list_names("font").is_empty()
}

test "kerning that reads back with one other number is thrown away" {
  read_back_next(dict([("public.kern1.A", names("A Aacute")), ("public.kern2.V", names("V W"))]))
  read_back_next(dict([
    ("T", dict([("o", :integer(-60))])),
    ("public.kern1.A", dict([("public.kern2.V", :integer(80))])),
  ]))

  expect save_sample() fails Garbled { name: "kerning.plist" }
  expect io.list_names("font").is_empty()
}

test "a folder that's already there is left alone" {
  io.make_folders("font/out")
  io.save("font/out/kerning.plist", "mine")
  expect save_sample() fails io.Error { reason: :exists, .. }
  expect io.list_names("font") == ["out"] and io.read_text("font/out/kerning.plist") == "mine"
}

test "a folder that has the draft's name isn't used or removed" {
  mine = "font/.draft-0000000000000007"
  Fs.files["{mine}/groups.plist"] = copy "mine".bytes
  Random.below.answer_next(7)
  expect save_sample() fails io.Error { reason: :exists, .. }
  expect Fs.files["{mine}/groups.plist"] == "mine".bytes and not io.exists("font/out")
}

test "the earlier result stays if a new file reads back differently" {
  save_sample()
  before = result_in(Fs.files, "out")
  read_back_next(names("A"))
  expect replace_sample() fails Garbled { .. }
  expect result_in(Fs.files, "out") == before and io.list_names("font") == ["out"]
}

test "the earlier result is put back if the report is lost" {
  save_sample()
  before = result_in(Fs.files, "out")
  expect replace_sample(can_announce: false) fails LostReport {}
  expect result_in(Fs.files, "out") == before and io.list_names("font") == ["out"]
}

test "a read-only result isn't replaced" {
  save_sample()
  before = result_in(Fs.files, "out")
  file_details.chmod("font/out", 0o555)
  expect replace_sample() fails io.Error { reason: :denied, .. }
  expect result_in(Fs.files, "out") == before and io.list_names("font") == ["out"]
}

// Tries to replace a result on a disk that `break_disk` has made faulty. Returns true if it worked.
fn check_replacing(can_announce: Bool, break_disk: fn()) -> Bool {
  io.make_folders("font")
  replace_sample()
  new = result_in(Fs.files, "out")
  io.remove_tree("font/out")
  save_sample()
  before = result_in(Fs.files, "out")

  break_disk()
  replace_sample(can_announce) catch e {
    match e {
      Leftover(:not_put_back(staging, _)) => {
        found = (result_in(Fs.files, "out"), result_in(Fs.files, staging.name()))
        expect found == (before, new) or found == (new, before)
      }
      Leftover(:not_removed(_, _)) => expect can_announce and result_in(Fs.files, "out") == new
      else => expect result_in(Fs.files, "out") == before
    }

    return false
  }

  expect result_in(Fs.files, "out") == new and Fs.files.size == 2
  true
}

// This is more than a replacement makes, as the tests check.
const many_calls = 250

test "whichever call fails, I have the earlier result unless the new one is in place" {
  can_announce = each(true, false)
  passing = each(0..=many_calls)
  has_worked = check_replacing(can_announce, () => { Fs.failing_calls = [passing] })
  if passing == many_calls {
    expect has_worked == can_announce and not Fs.failing_calls.is_empty()
  }
}

test "I still have the earlier result somewhere if putting it back fails too" {
  (first, second) = (each(0..=30), each(0..3))
  has_worked = check_replacing(true, () => { Fs.failing_changes = [first, second] })
  if first == 30 { expect has_worked }
}
