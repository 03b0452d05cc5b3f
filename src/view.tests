// What spans the screens. Each screen has its own tests beside it.
import system { FakeDisk }
import ./screens { app_of, down, end, escape, frame_after, lines_of, render, usual_lines }

with Fs, Disk, FileInfo, FileControl = FakeDisk.new()

test "a missing branch is in the list, the problem menu and the help" {
  app = app_of([
    `nb a={svar, select, innvilget {Søknaden er innvilget.} other {Søknaden er avslått.}}`,
    `en a={svar, select, granted {Approved.} other {Refused.}}`,
  ])

  expect lines_of(frame_after([], app)).has("S Missing branch: en")
  expect lines_of(frame_after(["\r"], app))
    .has(`S en Lacks the branch innvilget of {svar}, but has granted`)
  expect lines_of(frame_after(["?"], app)).any(line => line.contains("S Missing branch"))

  narrow = "p{down.repeat(4)}\r"
  english = lines_of(frame_after([narrow, "l{end}\r"], app))
  expect english[1].contains("Missing branch (S)") and english.has("a · S Approved.")
  expect lines_of(frame_after([narrow, "l{down}\r"], app)).has("No messages match.")
}

test "? explains the colors and the marks" {
  expect frame_after([each("", "\r"), "?"]).text().contains("Loop of includes")
  expect frame_after(["?", escape]).text() == frame_after([]).text()
}

test "any keys at any size leave a listed message selected" (
  picks: List<u8>,
  width: u8,
  height: u8,
) {
  set_time_limit(120s)
  var app = app_of(usual_lines), session = ui.Session.new((1 + width % 100, 1 + height % 30))

  // Random keys seldom get as far as accepting a problem that the list is narrowed by.
  session.send_keys(each("", "p{down}\r\ra"))
  _ = render(edit session, edit app)
  for pick in picks.first_items(60) {
    events = session.active_events()
    session.send_event(events[pick % events.size])
    _ = render(edit session, edit app)
    expect app.rows.is_empty() or app.selected < app.rows.size
    if app.opened is some(message) {
      expect app.entries.value[message.at].key == message.compared.key
      if app.rows.has(message.at) {
        expect app.entry(app.selected)?.key == message.compared.key
      } else {
        expect Fs.files.has("texts/accepted.txt")  // Nothing else takes it off the list.
      }
    }
  }
}
