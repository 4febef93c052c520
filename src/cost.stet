// Counts the entries that a block takes, if its rows can have exceptions or else its columns can.
// Either is called a line here.
import ./kerning { Spacing, unkerned }
import ./tally { Tally, most_voted }

// A tally for each of a block's lines. Most of a large class's may be blank, with no kerned pair.
// Those share one, so that the work goes by the cells and not by the size of the class.
pub data Tallies { glyphs: [Size], kerned: Map<Size, Tally>, blank: Tally }

pub fn Tallies.for_glyph(self, glyph: Size) -> read Tally { @kerned.get(glyph) else @blank }

// A line takes an entry for its commonest spacing, and one for each pair that differs. It takes one
// fewer if the block's base is among its commonest spacings, so it votes for each of those. A
// block's length is its `entries` less the base's votes.
pub data Cost { entries: Int, votes: Map<Spacing, Int> }

pub fn Cost.of(lines: Tallies) -> Cost {
  // The base counts as one more blank line, since it takes an entry unless it's unkerned.
  blank_count = lines.glyphs.size - lines.kerned.size + 1
  var cost = Cost { entries: blank_count, votes: Map.of_pairs([(unkerned, blank_count)]) }
  for _, line in lines.kerned {
    cost.entries += line_entries(line)
    line.each_commonest(spacing => cost.votes.increment(spacing))
  }

  cost
}

// What a line takes if the base is no help to it.
pub fn line_entries(line: Tally) -> Int { 1 + line.size - line.highest_count() }

pub fn Cost.best_base(self) -> Spacing { most_voted(@votes) }

pub fn Cost.length(self) -> Int { @entries - @votes[@best_base()] }
