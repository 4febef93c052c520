import ./helpers { dict, entries_of, groups_of, names }

test "a glyph list is an array, or a dictionary of file names" {
  expect glyph_list(names("A V A")) == Set<Glyph>.of(["A", "V"])
  expect glyph_list(dict([("A", :text("A_.glif"))])) == Set<Glyph>.of(["A"])
  expect glyph_list(names("")).is_empty()
}

test "every fault in a glyph list is reported" {
  list = Value.array([:text(""), :integer(1), :text("A"), :text("a\nb"), :text("public.kern1.A")])
  expect problems(() => { _ = glyph_list(list) }) == [
    "item 1: a glyph name can't be empty",
    "item 2: expected a glyph name, but found a number",
    "item 4: a glyph name can't hold a control character",
    "item 5: public.kern1.A names a class, and only separate glyphs are read",
  ]
  expect problems(() => { _ = glyph_list(dict([("public.glyphOrder", names("A"))])) })
    == ["public.glyphOrder: expected a file name, but found an array"]
  expect problems(() => { _ = glyph_list(:text("A")) })
    == ["top level: expected an array of glyph names, but found a string"]
}

test "groups are read just as they're listed" {
  expect group_list(dict([("public.kern1.A", names("Aacute A A")), ("", names(""))]))
    == groups_of(["public.kern1.A: Aacute A A", ":"])
}

test "every fault in the groups is reported" {
  value = Value.dict([
    Entry { key: :text("capitals"), value: :array([:text("A"), :integer(1), :text("")]) },
    Entry { key: :integer(1), value: names("A") },
    Entry { key: :text("capitals"), value: names("A") },
    Entry { key: :text("public.kern1.A"), value: :text("A") },
    Entry { key: :text("nested"), value: names("public.kern1.A") },
  ])

  expect problems(() => { _ = group_list(value) }) == [
    "capitals, item 2: expected a glyph name, but found a number",
    "capitals, item 3: a glyph name can't be empty",
    "key 2: expected a group's name, but found a number",
    "key 3: capitals is listed more than once",
    "public.kern1.A: expected an array of glyph names, but found a string",
    "nested, item 1: public.kern1.A names a class, and only separate glyphs are read",
  ]
  expect problems(() => { _ = group_list(names("A")) })
    == ["top level: expected a dictionary, but found an array"]
}

test "kerning is read pair by pair" {
  file = kerning_file(dict([
    ("A", dict([("V", :integer(-80)), ("W", :real(-60.0)), ("A", :integer(0))])),
    ("V", dict([("A", :integer(-75))])),
    ("T", dict([])),
  ]))

  expect file.entries == entries_of(["A / V / -80", "A / W / -60", "A / A / 0", "V / A / -75"])
  expect file.lefts.keys() == ["A", "V", "T"]
}

test "kerning may name classes" {
  row = dict([("public.kern2.V", :integer(-80)), ("Y", :integer(-100))])
  expect kerning_file(dict([("public.kern1.A", row)])).entries
    == entries_of(["public.kern1.A / public.kern2.V / -80", "public.kern1.A / Y / -100"])
}

test "every fault in the kerning is reported" {
  row = dict([
    ("T", :text("-80")),
    ("V", :other("a Boolean")),
    ("W", :real(F64.infinity())),
    ("Y", :integer(-80)),
    ("Y", :integer(-8)),
    ("public.kern1.O", :integer(-10)),
  ])
  value = dict([("A", row), ("F", :integer(3)), ("A", dict([])), ("public.kern2.O", dict([]))])

  expect problems(() => { _ = kerning_file(value) }) == [
    "A T: expected a number, but found a string",
    "A V: expected a number, but found a Boolean",
    "A W: Infinity isn't a finite number",
    "A, key 5: Y is listed more than once",
    "A, key 6: public.kern1.O is a class for the other side of a pair",
    "F: expected a dictionary, but found a number",
    "key 3: A is listed more than once",
    "key 4: public.kern2.O is a class for the other side of a pair",
  ]
  expect problems(() => { _ = kerning_file(names("A")) })
    == ["top level: expected a dictionary, but found an array"]
}

test "whatever Python returns is refused, or else read without losing a pair" (value: Value) {
  _ = problems(() => { _ = glyph_list(value) })
  _ = problems(() => { _ = group_list(value) })
  file = kerning_file(value) catch _ { return }
  :dict(rows) = value else panic("only a dictionary is accepted")
  expect file.entries.size
    == rows.sum(row => if row.value is :dict(cells) { cells.size } else { 1 })
}

fn problems(check: fn() fails Invalid) -> List<Text> {
  check() catch invalid { return invalid.problems }
  []
}
