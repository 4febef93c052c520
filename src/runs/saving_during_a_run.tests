// What the designer saves in --out during a run isn't lost.
import sim
import server/scenarios { run_command }
import ../helpers { result_in }
import ./scene { all_files, font_with_two_kernings, main_without_python, run_into, with_font }

data ClosedPipe {}

ClosedPipe is Stdout {
  fn write(self, _data: [u8]) {}
  fn flush(self) -> Stdout.flush { :failed(:closed) }

  fn write_unbuffered(self, _data: [u8], _more_ms: Int) -> Stdout.write_unbuffered {
    :failed(:closed)
  }
}

// A scene has one program for all of its runs, and the one that sets it up has to print its report.
// So the run that's being tested asks for a closed pipe, by a variable.
fn main_with_pager() -> u8 {
  if Env.get("PAGER") != "quit" { return main_without_python() }
  with Stdout = ClosedPipe {} { main_without_python() }
}

// A shell that's inside the earlier result goes wherever that's moved, and has nowhere to save once
// it's removed.
fn folder_of_shell(earlier_files: [List<u8>?]) -> Text? {
  if result_in(all_files(), "classes") == earlier_files { return "font/classes" }
  folders = scenarios.main_host().edit_disk(disk => disk.folders.keys())
  folders.first_where(folder => folder.starts_with("font/.draft-"))
}

// This is more than a run makes, as the test checks.
const many_operations = 160

test "whatever I save in --out, at any moment, is there or in a place that's named" with scenarios {
  set_time_limit(120s)
  (is_first, is_report_lost, is_from_shell) = each(
    (true, false, false),
    (true, true, false),
    (false, false, false),
    (false, true, false),
    (false, false, true),
  )

  name = each("notes.txt", "groups.plist", "kerning.plist")
  operation = each(1..=many_operations)
  pager = if is_report_lost { "quit" } else { "reading" }
  with_font(font_with_two_kernings, main_with_pager, () => {
    if not is_first { run_into("classes", "kerning.plist") }
    earlier_files = result_in(all_files(), "classes")
    (done, was_saved) = sim.pause_at_file_operation(
      operation,
      1m,
      () => run_command("PAGER={pager} --folder font --kerning looser.plist --replace"),
      _ => {
        folder = if is_from_shell {
          folder_of_shell(earlier_files) else return false
        } else {
          "font/classes"
        }

        scenarios.write_file("{folder}/{name}", "mine")
        true
      },
    )

    if operation == many_operations {
      expect was_saved is none and (done.exit_code == 0) != is_report_lost
    }

    if was_saved != true { return }
    expect all_files().any((path, contents) => {
      place = path.cut_last('/').0
      contents == "mine".bytes and (place == "font/classes" or done.stderr.contains(place))
    })
  })
}
