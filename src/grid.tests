import ./helpers { given_of, kerning_of }

test "kerned glyphs are numbered by name" {
  grid = Grid.of(kerning_of(["T / o a / -60", "A / o / -5", "H / n / 0"]))
  expect grid.left.names == ["A", "T"] and grid.right.names == ["a", "o"]
  expect grid.right.rows[1] == [
    Cell { row: 1, column: 0, spacing: :whole(-5) },
    Cell { row: 1, column: 1, spacing: :whole(-60) },
  ]
}

test "a class that saves an entry is kept" {
  grid = Grid.of(kerning_of(["A Aacute / V / -80"]))
  var clustering = Clustering { left: Clusters.of([[0, 1]]), right: grid.right.unclustered() }
  grid.prune(edit clustering)
  expect clustering.left.members == [[0, 1]] and grid.length(clustering) == 1
}

test "a class that only breaks even is broken up" {
  grid = Grid.of(kerning_of(["A / V / -80", "L / V / -70"]))
  var clustering = Clustering { left: Clusters.of([[0, 1]]), right: grid.right.unclustered() }
  grid.prune(edit clustering)
  expect clustering.left.members == [[0], [1]] and grid.length(clustering) == 2
}

test "of two classes that save the same entry, one is kept" {
  grid = Grid.of(kerning_of(["A Aacute / V W / -80", "Aacute / W / 0"]))
  var clustering = Clustering { left: Clusters.of([[0, 1]]), right: Clusters.of([[0, 1]]) }
  grid.prune(edit clustering)
  expect clustering.left.members == [[0], [1]] and clustering.right.members == [[0, 1]]
  expect grid.length(clustering) == 2
}

// Starts with every left glyph in the one given class.
fn pruned(lines: [Str], class: Str) -> List<Text> {
  grid = Grid.of(kerning_of(lines), given_of(["public.kern1.mine: {class}"]))
  everything = List<Size>.filled_by(grid.left.names.size, glyph => glyph)
  var clustering = Clustering { left: Clusters.of([everything]), right: grid.right.unclustered() }
  grid.prune(edit clustering)
  clustering.left.members.map(glyphs => glyphs.map(glyph => grid.left.names[glyph]).join(" "))
}

test "newcomers that only break even are taken out, and stay together if they're identical" {
  lines: List<Str> = ["A B C D / T V W Y / -80", "Aacute / T V W / -80", "L Lacute / T V / -80"]
  expect pruned(lines, "A B C D") == ["A Aacute B C D", "L Lacute"]
}

test "newcomers can't outvote a class until its twin saves nothing" {
  expect pruned(["A Aacute / V / -80", "L Lacute Lcaron / V / -70"], "A")
    == ["A Aacute", "L Lacute Lcaron"]
}
