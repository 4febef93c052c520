// Turns separate pairs into a table with classes. The search only proposes classes and entries, and
// ClassTable.of keeps the spacing whatever it proposes.
import ./block { Block }
import ./class_table { ClassTable, Rule, Term }
import ./classes { ClassName, Classes }
import ./grid { Grid, Grouping, Groups, Side }
import ./kerning { Kerning, Pair, Spacing, unkerned }
import ./likeness
import ./savings { every_class_shortens }

pub fn condense(kerning: Kerning) -> ClassTable {
  claim every pair: Pair { result.spacing(pair) == kerning.spacing(pair) }

  // This holds because it's checked below. The search is only tested.
  claim every_class_shortens(kerning, result)

  grid = Grid.of(kerning)
  grouping = best_grouping(grid)
  condensed = ClassTable.of(
    kerning,
    classes_of(grid.left, grouping.left),
    classes_of(grid.right, grouping.right),
    planned_entries(grid, grouping),
  )

  if not every_class_shortens(kerning, condensed) {
    panic("the search keeps only classes that shorten the table")
  }

  condensed
}

// Good groups on one side show the other side's likenesses more clearly, so this starts from the
// identical glyphs, and regroups each side in turn for as long as the table gets shorter.
fn best_grouping(grid: Grid) -> Grouping {
  var best = Grouping {
    left: likeness.group_identical(grid.left, grid.right),
    right: likeness.group_identical(grid.right, grid.left),
  }

  grid.prune(edit best)
  var shortest = grid.length(best)
  loop {
    left = likeness.group(grid.left, best.right)
    var next = Grouping { left, right: likeness.group(grid.right, left) }
    grid.prune(edit next)
    length = grid.length(next)
    if length >= shortest { return best }
    best = next
    shortest = length
  }
}

fn classes_of(side: Side, groups: Groups) -> Classes {
  var classes = Classes.new()
  for glyphs in groups.members {
    :class(class) = term_for(side, glyphs) else continue
    for glyph in glyphs {
      if not classes.add(side.names[glyph], class) { panic("a glyph is in only one group") }
    }
  }

  classes
}

// A class takes its shortest name, which is usually the letter without an accent.
fn term_for(side: Side, glyphs: [Size]) -> Term {
  shortest = glyphs.min_by(glyph => side.names[glyph].char_count()) else panic("no group is empty")
  if glyphs.size == 1 { :glyph(side.names[shortest]) } else { :class(side.names[shortest]) }
}

// Leaves out the exceptions for single pairs, which ClassTable.of adds.
fn planned_entries(grid: Grid, grouping: Grouping) -> Map<Rule, Spacing> {
  var entries = Map<Rule, Spacing>()
  for glyphs in grouping.left.members {
    grid.left.each_block(glyphs, grouping.right, block => add_block(edit entries, grid, block))
  }

  entries
}

fn add_block(edit entries: Map<Rule, Spacing>, grid: Grid, block: Block) {
  plan = block.plan()
  whole = Rule { left: term_for(grid.left, block.rows), right: term_for(grid.right, block.columns) }
  if plan.base != unkerned { entries[whole] = plan.base }
  for (glyph, spacing) in plan.lines {
    rule = match plan.direction {
      :rows => Rule { ..whole, left: :glyph(grid.left.names[glyph]) }
      :columns => Rule { ..whole, right: :glyph(grid.right.names[glyph]) }
    }

    entries[rule] = spacing
  }
}
