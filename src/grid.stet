// The kerning with its glyphs numbered, which is the form that the search for classes works on.
import ./block { Block, Cell, spacings }
import ./classes { ClassName, Classes, GivenClasses }
import ./kerning { Glyph, Kerning, Pair, Spacing, unkerned }
import ./row_worth { RowWorth }

// The kerning as seen from one side of the pairs, with that side's glyphs as the rows. Glyphs are
// numbered in order of name, so the order of the designer's files makes no difference.
pub data Side { names: List<Glyph>, rows: List<List<Cell>>, given: List<NumberedClass> }

// One of the designer's classes, with its glyphs as their numbers.
pub data NumberedClass {
  name: ClassName,
  glyphs: List<Size>,  // those that she put in it
  // kerned glyphs that had no class, and are spaced exactly like all of hers
  twins: List<Size> = [],
}

// The glyphs that it has in every clustering.
pub fn NumberedClass.core(self) -> List<Size> { (@glyphs + @twins).sorted() }

// Glyphs that aren't kerned on a side are left out of it, unless she put them in a class there.
pub data Grid { left: Side, right: Side }

pub fn Grid.of(kerning: Kerning, given: GivenClasses = GivenClasses {}) -> Grid {
  pairs = kerning.pairs.filter((_, spacing) => spacing != unkerned).into_list()
  lefts = numbered(pairs.map(((pair, _)) => pair.left) + given.left.class_of.keys())
  rights = numbered(pairs.map(((pair, _)) => pair.right) + given.right.class_of.keys())
  cells = pairs.map(((pair, spacing)) => {
    Cell { row: lefts[pair.left], column: rights[pair.right], spacing }
  })

  flipped = cells.map(cell => Cell { ..cell, row: cell.column, column: cell.row })

  Grid { left: Side.of(lefts, cells, given.left), right: Side.of(rights, flipped, given.right) }
}

fn numbered(names: [Glyph]) -> Map<Glyph, Size> {
  var numbers = Map<Glyph, Size>()
  for number, name in Set.of(names).keys().sorted() { numbers[name] = number }
  numbers
}

fn Side.of(numbers: Map<Glyph, Size>, cells: [Cell], classes: Classes) -> Side {
  var rows = List.filled(numbers.size, List<Cell>())
  for cell in cells { rows[cell.row].push(cell) }
  for edit row in rows { row.sort_by_int(cell => cell.column) }
  given = classes.members.keys().sorted().map(name => NumberedClass {
    name,
    glyphs: classes.members[name].map(glyph => numbers[glyph]).sorted(),
  })

  var side = Side { names: numbers.keys(), rows, given }
  side.add_twins()
  side
}

// If several classes fit a twin, it joins the first.
fn Side.add_twins(edit self) {
  var class_with = Map<List<(Size, Spacing)>, Size>()
  for at, class in @given {
    [shared] = Set.of(class.glyphs.map(glyph => spacings(@rows[glyph]))).keys() else continue
    if not shared.is_empty() and not class_with.has(shared) { class_with[shared] = at }
  }

  for glyph in @classless() {
    if class_with.get(spacings(@rows[glyph])) is some(at) { @given[at].twins.push(glyph) }
  }
}

// The glyphs that are in the core of none of the designer's classes.
pub fn Side.classless(self) -> List<Size> {
  classed = Set.of(@given.flat_map(class => class.core()))
  List<Size>.filled_by(@names.size, glyph => glyph).filter(glyph => not classed.has(glyph))
}

// Divides all of a side's glyphs into clusters, which are the search's candidates for classes. The
// side's given classes come first, in their order. Any other cluster of two or more is a new class.
pub type Clusters { pub readonly members: List<List<Size>>, pub readonly cluster_of: List<Size> }

pub fn Clusters.of(take members: List<List<Size>>) -> Clusters {
  var cluster_of = List<Size>.filled(members.sum(glyphs => glyphs.size), 0)
  for cluster, glyphs in members {
    for glyph in glyphs { cluster_of[glyph] = cluster }
  }

  Clusters { members, cluster_of }
}

pub fn Side.unclustered(self) -> Clusters {
  Clusters.of(List.filled_by(@names.size, glyph => [glyph]))
}

// Visits each block between these glyphs and a cluster on the other side, unless it's all unkerned.
pub fn Side.each_block(self, glyphs: [Size], others: Clusters, visit: fn(Block)) {
  var by_cluster = Map<Size, List<Cell>>()
  for glyph in glyphs {
    for cell in @rows[glyph] {
      by_cluster.get_or_insert(others.cluster_of[cell.column], []).push(cell)
    }
  }

  for cluster, cells in by_cluster {
    visit(Block { rows: glyphs, columns: others.members[cluster], cells })
  }
}

// Returns how many entries these glyphs take if they're one cluster.
pub fn Side.length(self, glyphs: [Size], others: Clusters) -> Int {
  var length = 0
  @each_block(glyphs, others, block => { length += block.plan().length })
  length
}

// The clusters on both sides.
pub data Clustering { left: Clusters, right: Clusters }

pub fn Grid.length(self, clustering: Clustering) -> Int {
  clustering.left.members.sum(glyphs => @left.length(glyphs, clustering.right))
}

// Breaks up every new class that doesn't shorten the table, and takes out of the given classes
// every newcomer that doesn't. That can change what's saved on the other side, so this goes on
// until all that are left are worth keeping.
pub fn Grid.prune(self, edit clustering: Clustering) {
  loop {
    left_changed = @left.prune(edit clustering.left, clustering.right)
    right_changed = @right.prune(edit clustering.right, clustering.left)
    if not left_changed and not right_changed { return }
  }
}

// Returns whether it split any cluster.
fn Side.prune(self, edit clusters: Clusters, others: Clusters) -> Bool {
  var kept = List<List<Size>>(), formed = copy clusters.members[@given.size..]
  for at, class in @given {
    staying = @worth_keeping(class, clusters.members[at], others)
    leaving = Set.of(clusters.members[at]).difference(Set.of(staying)).keys()
    formed.append(leaving.group_by(glyph => spacings(@rows[glyph])).values())
    kept.push(staying)
  }

  for glyphs in formed {
    if glyphs.size > 1 and @is_shorter_as_class(glyphs, others) {
      kept.push(glyphs)
    } else {
      for glyph in glyphs { kept.push([glyph]) }
    }
  }

  has_changed = kept.size > clusters.members.size
  clusters = Clusters.of(kept)
  has_changed
}

// Takes newcomers out of a given class until each one that's left shortens the table. A twin can't
// be taken out, but always shortens it when the class is just its core.
fn Side.worth_keeping(self, class: NumberedClass, glyphs: [Size], others: Clusters) -> List<Size> {
  hers = Set.of(class.glyphs)
  core = Set.of(class.core())
  var kept = copy glyphs
  while kept.size > core.size {
    newcomers = kept.filter(glyph => not hers.has(glyph))
    idle = @saving_nothing(newcomers, kept, others)
    if idle.is_empty() { break }
    if core.has_all(idle) { return class.core() }
    kept.retain(glyph => core.has(glyph) or not idle.has(glyph))
  }

  kept
}

// Returns the newcomers that could each leave the cluster without lengthening the table.
fn Side.saving_nothing(self, newcomers: [Size], glyphs: [Size], others: Clusters) -> Set<Size> {
  // A glyph is blank in most blocks, so `extra` has just how it differs from one that's blank in
  // all.
  var if_blank = 0, extra = Map<Size, Int>.of(glyphs, glyph => (glyph, 0))
  @each_block(glyphs, others, block => {
    worth = RowWorth.of(block)
    if_blank += worth.blank_row
    for glyph, saved in worth.kerned_rows { extra[glyph] += saved - worth.blank_row }
  })

  Set.of(newcomers.filter(glyph => if_blank + extra[glyph] <= 0))
}

fn Side.is_shorter_as_class(self, glyphs: [Size], others: Clusters) -> Bool {
  @length(glyphs, others) < glyphs.sum(glyph => @length([glyph], others))
}
