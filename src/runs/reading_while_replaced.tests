// A run that reads a result as it's replaced never uses one file from each.
import grants
import server/scenarios { run_command }
import ../fake_plists { FakePlists, encoded }
import ../helpers { result_in }
import ../main { run_main }
import ../plists { Plists, Value }
import ./scene {
  all_files, font_with_two_kernings, main_without_python, read_result, run_into, with_font,
}

// Each call that Python makes for a file in `classes` finds the next of these folders there.
data WhileReplaced { folders: List<Text> }

fn WhileReplaced.redirect(edit self, name: Str) -> Text {
  file = name.strip_prefix("classes/") else return name
  "{@folders.remove(0)}/{file}"
}

WhileReplaced is Plists {
  fn read(edit self, folder: grants.Readable, name: Str) -> Plists.read {
    with Plists = FakePlists {} { Plists.read(folder, @redirect(name)) }
  }

  fn version(edit self, folder: grants.Readable, name: Str) -> Plists.version {
    with Plists = FakePlists {} { Plists.version(folder, @redirect(name)) }
  }

  fn to_xml(self, value: Value) -> Plists.to_xml { :ok(encoded(value)) }
}

// A scene has one program for all of its runs, and those that set it up need the ordinary fake. So
// the run that's being tested asks for this one, by a variable that lists its folders.
fn main_while_replaced() -> u8 {
  timeline = Env.get("TIMELINE") else return main_without_python()
  with Plists = WhileReplaced { folders: timeline.words().map(name => "{name}") } { run_main() }
}

// The run has to come to one of those results again, or else stop because there were several.
fn check_reading(timeline: [Text]) {
  before = all_files()
  done = run_command("TIMELINE='{timeline.join(" ")}' {read_result} --out again")
  if done.exit_code == 0 {
    expect timeline.any(out => result_in(all_files(), out) == result_in(all_files(), "again"))
  } else {
    expect done.exit_code == 2 and done.stderr.contains("changed while it was being read")
    expect Set.of(timeline).size > 1 and all_files() == before
  }
}

test "a result that's replaced between its two files loses no kerning" with scenarios {
  with_font(font_with_two_kernings, main_while_replaced, () => {
    run_into("earlier", "looser.plist")
    run_into("new", "kerning.plist")
    check_reading(["earlier", "new", "new", "new"])
  })
}

test "a result that's replaced or put back at any moments while it's read loses no kerning"
    with scenarios {
  set_time_limit(120s)
  with_font(font_with_two_kernings, main_while_replaced, () => {
    run_into("first", each("kerning.plist", "looser.plist"))
    var timeline: List<Text> = ["first"], current: Text = "first", swapped_out: Text? = none
    for step in 1..=3 {
      if swapped_out is some(out) and each(false, true) {
        current = out
        swapped_out = none
      }

      if each(false, true) {
        swapped_out = current
        current = "result{step}"
        run_into(current, each("kerning.plist", "looser.plist"))
      }

      timeline.push(current)
    }

    check_reading(timeline)
  })
}
