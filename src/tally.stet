// Counts the spacings along a line of pairs, such as one glyph against a whole class.
import ./kerning { Spacing, unkerned }

// A pair is unkerned until it's added, so a tally's cost doesn't depend on its size.
pub type Tally { pub readonly size: Int, pub readonly counts: Map<Spacing, Int> }

pub fn Tally.new(size: Int) -> Tally { Tally { size, counts: Map.of_pairs([(unkerned, size)]) } }

// Records the spacing of one more of the pairs.
pub fn Tally.add(edit self, spacing: Spacing) {
  @counts[unkerned] -= 1
  @counts.increment(spacing)
}

pub fn Tally.count(self, spacing: Spacing) -> Int { @counts.get(spacing) else 0 }

pub fn Tally.commonest(self) -> Spacing { most_voted(@counts) }

pub fn Tally.highest_count(self) -> Int {
  var highest = 0
  for _, count in @counts { highest = max(highest, count) }
  highest
}

// Visits every spacing that ties for commonest.
pub fn Tally.each_commonest(self, visit: fn(Spacing)) {
  highest = @highest_count()
  for spacing, count in @counts {
    if count == highest { visit(spacing) }
  }
}

// A tie goes to the last, and so never to the unkerned pairs that a tally starts with.
pub fn most_voted(votes: Map<Spacing, Int>) -> Spacing {
  require not votes.is_empty()

  var best = 0
  for at in 1..votes.size {
    if votes.value_at(at) >= votes.value_at(best) { best = at }
  }

  votes.key_at(best)
}

test "unkerned pairs count, and lose a tie" {
  var tally = Tally.new(4)
  tally.add(:whole(-80))
  expect tally.commonest() == unkerned and tally.count(unkerned) == 3
  tally.add(:whole(-80))
  expect tally.commonest() == :whole(-80) and tally.count(:whole(5)) == 0
}
