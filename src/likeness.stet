// Decides which glyphs on one side behave enough alike to share a class.
import ./grid { Clusters, Side }
import ./kerning { Spacing, unkerned }
import ./tally { Tally }

// A glyph's usual spacing against a cluster on the other side.
data Habit { cluster: Size, spacing: Spacing }

// Glyphs with exactly the same habits, which are in order of cluster and are never unkerned.
data Family { habits: List<Habit>, glyphs: List<Size> }

// Clusters only the glyphs that have exactly the same pairs.
pub fn cluster_identical(side: Side, other_side: Side) -> Clusters {
  families = families_of(side, other_side.unclustered())
  Clusters.of(side.given.map(class => class.core()) + families.map(family => family.glyphs))
}

// Clusters a side's glyphs, given the clusters on the other side. Each family joins the closest of
// the clusters so far, beginning with the designer's classes, or else leads a new one. The largest
// go first, since they're likeliest to show what she meant.
pub fn cluster(side: Side, others: Clusters) -> Clusters {
  var leaders = Leaders {}, members = side.given.map(class => class.core())
  for glyphs in members { leaders.add(habits_of(side, glyphs, others)) }

  var families = families_of(side, others)
  families.sort_by(family => (-family.glyphs.size, -family.habits.size))
  for family in families {
    if leaders.closest(family) is some(leader) {
      members[leader].extend(family.glyphs)
    } else {
      leaders.add(family.habits)
      members.push(family.glyphs)
    }
  }

  for edit glyphs in members { glyphs.sort() }
  Clusters.of(members)
}

// Joining replaces the family's own entries with an exception for each glyph and each difference.
// A glyph by itself may just break even, since that can let a class form on the other side.
fn may_join(family: Family, shared: Int, differences: Int) -> Bool {
  is_worthwhile = family.glyphs.size == 1 or family.glyphs.size * differences < family.habits.size
  shared >= differences and is_worthwhile
}

fn families_of(side: Side, others: Clusters) -> List<Family> {
  var by_habits = Map<List<Habit>, List<Size>>(), loners = List<Family>()
  for glyph in side.classless() {
    habits = habits_of(side, [glyph], others)
    if habits.is_empty() {
      loners.push(Family { habits, glyphs: [glyph] })
    } else {
      by_habits.get_or_insert(habits, []).push(glyph)
    }
  }

  by_habits.map((habits, glyphs) => Family { habits, glyphs }) + loners
}

// Taking the commonest spacing hides a slip, and keeps a large class from counting many times.
fn habits_of(side: Side, glyphs: [Size], others: Clusters) -> List<Habit> {
  var tallies = Map<Size, Tally>()
  for glyph in glyphs {
    for cell in side.rows[glyph] {
      cluster = others.cluster_of[cell.column]
      pair_count = glyphs.size * others.members[cluster].size
      tallies.get_or_insert_by(cluster, () => Tally.new(pair_count)).add(cell.spacing)
    }
  }

  var habits = tallies.map((cluster, tally) => Habit { cluster, spacing: tally.commonest() })
  habits.retain(habit => habit.spacing != unkerned)
  habits.sort_by_int(habit => habit.cluster)
  habits
}

// The habits of each given class's core, and of each other cluster's first family. The index saves
// comparing with those that share none.
type Leaders { habits: List<List<Habit>> = [], having: Map<Habit, List<Size>> = Map() }

fn Leaders.add(edit self, habits: [Habit]) {
  for habit in habits { @having.get_or_insert(habit, []).push(@habits.size) }
  @habits.push(habits)
}

// Of the leaders that the family may join, returns the first with the fewest differences.
fn Leaders.closest(self, family: Family) -> Size? {
  var shared_with = List.filled(@habits.size, 0)
  for habit in family.habits {
    if @having.get(habit) is some(leaders) {
      for leader in leaders { shared_with[leader] += 1 }
    }
  }

  var closest: Size? = none, fewest = Int.max_value()
  for leader, shared in shared_with {
    // Each habit that isn't shared is a difference, which rules out most leaders cheaply.
    if shared == 0 or not may_join(family, shared, family.habits.size - shared) { continue }
    differences = clusters_in_either(family.habits, @habits[leader]) - shared
    if differences < fewest and may_join(family, shared, differences) {
      closest = leader
      fewest = differences
    }
  }

  closest
}

fn clusters_in_either(first: [Habit], second: [Habit]) -> Int {
  var in_both = 0, at = 0
  for habit in first {
    while at < second.size and second[at].cluster < habit.cluster { at += 1 }
    if at < second.size and second[at].cluster == habit.cluster { in_both += 1 }
  }

  first.size + second.size - in_both
}
