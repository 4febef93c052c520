// These tests call the real plistlib.

const written: [u8] = embed "../testdata/plists/written.plist"

fn read_sample(name: Str) -> Value { read(grants.readable("testdata/plists"), name) }

test "what's written reads back the same" {
  row = Value.dict([
    Entry { key: :text("V"), value: :integer(Int.min_value()) },
    Entry { key: :text("<é&>"), value: :real(-0.1) },
  ])
  value = Value.dict([
    Entry { key: :text("Z"), value: row },
    Entry { key: :text("A"), value: :array([:text(" a ")]) },
  ])

  expect to_xml("written.plist", value) == written
  expect read_sample("written.plist") == value
}

test "a file keeps the version that was read, which no other has" {
  folder = grants.readable("testdata/plists")
  (_, version) = read_with_version(folder, "written.plist")
  confirm_version(folder, "./written.plist", version)
  expect confirm_version(folder, "odd.plist", version) fails FileError {
    name: "odd.plist",
    message: changed,
  }

  expect confirm_version(folder, "absent.plist", version) fails FileError { .. }
}

test "a value that kerning has no use for is described" {
  expect read_sample("odd.plist") == :array([
    :other("a Boolean"),
    :other("an integer beyond 64 bits"),
    :other("a date"),
    :other("data"),
    :array([:other("an array"), :other("a dictionary")]),
  ])
}

test "nothing that's repeated is silently dropped" {
  expect read_sample("repeated.plist") == :dict([
    Entry { key: :text("V"), value: :integer(-80) },
    Entry { key: :text("V"), value: :integer(-8) },
  ])
  expect read_sample("two_roots.plist") fails FileError { .. }
}

test "a damaged or missing file is a failure" {
  expect read_sample("cut_short.plist") fails FileError { .. }
  expect read_sample("absent.plist") fails FileError { .. }
}

test "a typing mistake is refused by its line, and not read as some other kerning" {
  (name, problem) = each(
    ("minus_entity.plist", "unknown entity &minus;"),
    ("minus_outside.plist", "unexpected text '-'"),
    ("capital_tags.plist", "unexpected <Key>"),
  )

  expect read_sample(name) fails FileError { name, message: "ValueError: {problem} at line 5" }
}
