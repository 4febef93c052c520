// Turns separate pairs into a table with classes. The search only proposes classes and entries, and
// ClassTable.of keeps the spacing whatever it proposes.
import ./block { Block }
import ./class_table { ClassTable, Rule, class_or_glyph }
import ./classes { ClassName, Classes, GivenClasses }
import ./grid { Grid, Clustering, Clusters, Side }
import ./kerning { Kerning, Pair, Spacing, unkerned }
import ./likeness
import ./savings { every_new_class_shortens }

pub fn condense(kerning: Kerning, given: GivenClasses = GivenClasses {}) -> ClassTable {
  claim every pair: Pair { result.spacing(pair) == kerning.spacing(pair) }
  claim result.left.includes(given.left) and result.right.includes(given.right)

  // This holds because it's checked below. The search is only tested.
  claim every_new_class_shortens(kerning, result, given)

  grid = Grid.of(kerning, given)
  clustering = best_clustering(grid)
  left = named_classes(grid.left, clustering.left, given.left)
  right = named_classes(grid.right, clustering.right, given.right)
  entries = planned_entries(grid, clustering, left, right)
  condensed = ClassTable.of(kerning, left, right, entries)

  if not every_new_class_shortens(kerning, condensed, given) {
    panic("the search forms only classes that shorten the table")
  }

  condensed
}

// Good clusters on one side show the other side's likenesses more clearly, so this starts from the
// identical glyphs, and reclusters each side in turn for as long as the table gets shorter.
fn best_clustering(grid: Grid) -> Clustering {
  var best = Clustering {
    left: likeness.cluster_identical(grid.left, grid.right),
    right: likeness.cluster_identical(grid.right, grid.left),
  }

  grid.prune(edit best)
  var shortest = grid.length(best)
  loop {
    left = likeness.cluster(grid.left, best.right)
    var next = Clustering { left, right: likeness.cluster(grid.right, left) }
    grid.prune(edit next)
    length = grid.length(next)
    if length >= shortest { return best }
    best = next
    shortest = length
  }
}

// Adds the clusters to the designer's classes. Their glyphs are in order of name.
fn named_classes(side: Side, clusters: Clusters, given: Classes) -> Classes {
  claim result.includes(given)

  var classes = copy given
  for at, class in side.given {
    newcomers = clusters.members[at].filter(glyph => not given.class_of.has(side.names[glyph]))
    add_all(edit classes, side, newcomers, class.name)
  }

  formed = clusters.members[side.given.size..].filter(glyphs => glyphs.size > 1)
  wanted = Set.of(formed.map(glyphs => shortest_name(side, glyphs)))
  for glyphs in formed {
    add_all(edit classes, side, glyphs, free_name(shortest_name(side, glyphs), given, wanted))
  }

  classes
}

fn add_all(edit classes: Classes, side: Side, glyphs: [Size], class: ClassName) {
  claim classes.includes(old classes)

  for glyph in glyphs {
    if not classes.add(side.names[glyph], class) { panic("a glyph is in only one cluster") }
  }
}

// A class takes its shortest name, which is usually the letter without an accent.
fn shortest_name(side: Side, glyphs: [Size]) -> ClassName {
  shortest =
    glyphs.min_by(glyph => side.names[glyph].char_count()) else panic("no cluster is empty")
  side.names[shortest]
}

// Numbers a name that the designer has taken, passing over those that other new classes want.
fn free_name(name: Str, given: Classes, wanted: Set<ClassName>) -> ClassName {
  if not given.members.has(name) { return name }

  var number = 2
  loop {
    numbered = "{name}_{number}"
    if not given.members.has(numbered) and not wanted.has(numbered) { return numbered }
    number += 1
  }
}

// Leaves out the exceptions that the plans do, which ClassTable.of adds.
fn planned_entries(
  grid: Grid,
  clustering: Clustering,
  left: Classes,
  right: Classes,
) -> Map<Rule, Spacing> {
  var entries = Map<Rule, Spacing>()
  for glyphs in clustering.left.members {
    grid.left.each_block(glyphs, clustering.right, block => {
      whole = Rule {
        left: class_or_glyph(left, grid.left.names[block.rows[0]]),
        right: class_or_glyph(right, grid.right.names[block.columns[0]]),
      }

      add_block(edit entries, grid, block, whole)
    })
  }

  entries
}

fn add_block(edit entries: Map<Rule, Spacing>, grid: Grid, block: Block, whole: Rule) {
  plan = block.plan()
  if plan.base != unkerned { entries[whole] = plan.base }
  for (glyph, spacing) in plan.lines {
    rule = match plan.direction {
      :rows => Rule { ..whole, left: :glyph(grid.left.names[glyph]) }
      :columns => Rule { ..whole, right: :glyph(grid.right.names[glyph]) }
    }

    entries[rule] = spacing
  }
}
