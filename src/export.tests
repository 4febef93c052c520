import ./condense { condense }
import ./helpers { Sample, glyph_count, pair_at }

fn child(value: Value, key: Str) -> Value? {
  :dict(entries) = value else panic("a dictionary is written")
  entries.first_where(entry => entry.key == :text(key))?.value
}

// The glyph's own name, and then that of each group on this side that lists it.
fn keys_for(groups: Value, prefix: Str, glyph: Str) -> List<Text> {
  :dict(entries) = groups else panic("a dictionary is written")
  var keys: List<Text> = [glyph]
  for entry in entries {
    (:text(name), :array(members)) = (entry.key, entry.value) else panic("a group is an array")
    if name.starts_with(prefix) and members.has(:text(glyph)) { keys.push(name) }
  }

  keys
}

test "a UFO reader finds each pair's old spacing in what's written" (sample: Sample) {
  kerning = sample.kerning()
  groups = groups_value(condense(kerning), [])
  written = kerning_value(condense(kerning))
  for left in 0..glyph_count {
    for right in 0..glyph_count {
      pair = pair_at(left, right)
      firsts = keys_for(groups, "public.kern1.", pair.left)
      seconds = keys_for(groups, "public.kern2.", pair.right)
      found = firsts.flat_map(first => {
        seconds.filter_map(second => child(try child(written, first), second))
      })

      :whole(units) = kerning.spacing(pair) else panic("a sample has whole numbers")
      expect firsts.size <= 2 and seconds.size <= 2
      expect (found.first() else Value.integer(0)) == :integer(units)
    }
  }
}
