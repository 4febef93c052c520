// A folder that a failing disk leaves behind is named in a message.
import server/scenarios { run_command }
import ./scene { font_with_two_kernings, run_into, with_font }

// Replaces a fresh result while two changes to the disk fail. Returns the lines of the message,
// each up to the path in its cause, and with … for what differs from one run to the next.
fn messages_when_failing(first: Int, second: Int) -> List<Text> {
  out = "out-{first}-{second}"
  run_into(out, "kerning.plist")
  scenarios.main_host().edit_disk(disk => { disk.failing_changes = [first, second] })
  done = run_command("--folder font --kerning looser.plist --replace --out {out}")
  scenarios.main_host().edit_disk(disk => { disk.failing_changes = [] })

  done.stderr.lines().map(line => {
    message = line.cut_text(`: "`).0.replace(out, "…")
    (before, some(after)) = message.cut_text(".draft-") else return message
    "{before}.draft-…{after[16..]}"
  })
}

test "each way of leaving a draft folder behind has its own message" with scenarios {
  with_font(font_with_two_kernings, () => {
    var messages = Set<Text>()
    for first in 0..30 { messages.extend(messages_when_failing(first, 3)) }
    expect messages.keys().sorted() == [
      "a draft was left behind",
      "kernclass: couldn't remove font/.draft-…, which may hold what you saved in font/… "
        + "during this run",
      "kernclass: couldn't write font/…",
      "kernclass: couldn't write font/…, and the earlier result or what you've just saved may be "
        + "in .draft-… beside it",
      "kernclass: replaced font/…, but couldn't remove the earlier result from .draft-…",
    ]
  })
}
