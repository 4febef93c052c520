import ./grid { Grid }
import ./helpers { kerning_of }

fn left_clusters(lines: [Str]) -> List<Text> {
  grid = Grid.of(kerning_of(lines))
  clusters = cluster(grid.left, grid.right.unclustered())
  clusters.members.map(glyphs => glyphs.map(glyph => grid.left.names[glyph]).join(" ")).sorted()
}

test "glyphs with the same pairs are grouped" {
  expect left_clusters(["A Aacute / V W / -80", "L Lacute / V W / -70"]) == ["A Aacute", "L Lacute"]
}

test "a glyph joins if it agrees on at least half of the pairs that either has" {
  expect left_clusters(["A Aacute / T V W Y / -80", "Aacute / W Y / -1"]) == ["A Aacute"]
  expect left_clusters(["A Aacute / T V W Y / -80", "Aacute / V W Y / -1"]) == ["A", "Aacute"]
  expect left_clusters(["A / T V W Y y / -80", "L / T V / -80"]) == ["A", "L"]
}

test "a family stays apart if its exceptions would cost more than its own class" {
  expect left_clusters(["V Vdot Vtilde W Wacute Wgrave / a e o / -80", "W Wacute Wgrave / o / -60"])
    == ["V Vdot Vtilde", "W Wacute Wgrave"]
}

test "a glyph joins the closest group" {
  lines: List<Str> = ["A B C X Y Z / a b c d e f / -80", "X Y Z / d e f / -60", "Z / d / -80"]
  expect left_clusters(lines) == ["A B C", "X Y Z"]
}

test "glyphs with nothing but exceptions aren't alike" {
  grid = Grid.of(kerning_of(["F / a / -5", "P / e / -9", "T / o / -7"]))
  expect cluster(grid.left, Clusters.of([[0, 1, 2]])).members.size == 3
}
