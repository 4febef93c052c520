import system { FakeDisk }
import ./condense { condense }
import ./fake_plists { FakePlists, decoded }
import ./helpers { Sample, dict, glyph_count, kerning_of, names, pair_at }
import ./plists { Plists }

with Fs, Disk, FileInfo, FileControl = FakeDisk.new(), Plists = FakePlists {}

fn save_sample() {
  io.make_folders("font")
  condensed = condense(kerning_of(["A Aacute / V W / -80", "T / o / -60"]))
  save("font", "out", condensed)
}

test "the classes and their kerning are saved in a new folder" {
  save_sample()
  expect io.list_names("font") == ["out"]
  expect decoded(io.read("font/out/groups.plist"))
    == dict([("public.kern1.A", names("A Aacute")), ("public.kern2.V", names("V W"))])
  expect decoded(io.read("font/out/kerning.plist")) == dict([
    ("T", dict([("o", :integer(-60))])),
    ("public.kern1.A", dict([("public.kern2.V", :integer(-80))])),
  ])
}

test "a file that reads back differently is thrown away" {
  Plists.read.answer_next(:ok(dict([])))
  expect save_sample() fails Garbled { .. }
  expect io.list_names("font").is_empty()
}

test "kerning that reads back with one other number is thrown away" {
  Plists.read.answer_next(:ok(dict([
    ("public.kern1.A", names("A Aacute")),
    ("public.kern2.V", names("V W")),
  ])))
  Plists.read.answer_next(:ok(dict([
    ("T", dict([("o", :integer(-60))])),
    ("public.kern1.A", dict([("public.kern2.V", :integer(80))])),
  ])))

  expect save_sample() fails Garbled { name: "kerning.plist" }
  expect io.list_names("font").is_empty()
}

test "a folder that's already there is left alone" {
  io.make_folders("font/out")
  io.save("font/out/kerning.plist", "mine")
  expect save_sample() fails io.Error { reason: :exists, .. }
  expect io.list_names("font") == ["out"] and io.read_text("font/out/kerning.plist") == "mine"
}

test "a folder that has the draft's name isn't used or removed" {
  mine = "font/.draft-0000000000000007"
  Fs.files["{mine}/groups.plist"] = copy "mine".bytes
  Random.below.answer_next(7)
  expect save_sample() fails io.Error { reason: :exists, .. }
  expect Fs.files["{mine}/groups.plist"] == "mine".bytes and not io.exists("font/out")
}

fn child(value: Value, key: Str) -> Value? {
  :dict(entries) = value else panic("a dictionary is written")
  entries.first_where(entry => entry.key == :text(key))?.value
}

// The glyph's own name, and then that of each group on this side that lists it.
fn keys_for(groups: Value, prefix: Str, glyph: Str) -> List<Text> {
  :dict(entries) = groups else panic("a dictionary is written")
  var keys: List<Text> = [glyph]
  for entry in entries {
    (:text(name), :array(members)) = (entry.key, entry.value) else panic("a group is an array")
    if name.starts_with(prefix) and members.has(:text(glyph)) { keys.push(name) }
  }

  keys
}

test "a UFO reader finds each pair's old spacing in what's written" (sample: Sample) {
  kerning = sample.kerning()
  groups = groups_value(condense(kerning))
  written = kerning_value(condense(kerning))
  for left in 0..glyph_count {
    for right in 0..glyph_count {
      pair = pair_at(left, right)
      firsts = keys_for(groups, "public.kern1.", pair.left)
      seconds = keys_for(groups, "public.kern2.", pair.right)
      found = firsts.flat_map(first => {
        seconds.filter_map(second => child(try child(written, first), second))
      })

      :whole(units) = kerning.spacing(pair) else panic("a sample has whole numbers")
      expect firsts.size <= 2 and seconds.size <= 2
      expect (found.first() else Value.integer(0)) == :integer(units)
    }
  }
}
