import ./fixtures { catalog_of }

// Three messages that English all drops the name from, narrowed to those drops.
fn narrowed_app() -> App {
  lines = ["a", "b", "c"].flat_map(key => ["nb {key}=Hei, \{navn}!", "en {key}=Hello!"])
  var app = App(catalog_of(lines.map(line => line[..])))
  app.narrow(Filter { problem: :only(:dropped) })
  app
}

fn App.toggle_english(edit self) {
  opened = copy @opened else panic("a message is open")
  change = @toggled(opened.findings[1][0]) else panic("a drop can be accepted")
  @adopt(Acceptances(change.applied_to(["a", "b", "c"].flat_map(key => @acceptances.of(key)))))
}

fn App.listed(self) -> Text { @rows.map(at => @entries.value[at].key[..]).join(" ") }

fn App.open_key(self) -> Text? { @opened.map(it => copy it.compared.key) }

test "a message that leaves the list stays open, between its former neighbors" {
  var app = narrowed_app()
  app.open(1)
  app.toggle_english()
  expect app.open_key() == "b" and app.listed() == "a c"

  var back = copy app
  back.open_previous()
  expect back.open_key() == "a"
  app.open_next()
  expect app.open_key() == "c"
  app.open_previous()
  expect app.open_key() == "a"

  (language, listed) = each((none, "b"), (some(1), "b"), (some(0), ""))
  app.narrow(Filter { problem: :accepted, language })
  expect app.listed() == listed
}

test "the last message has no next once it has left, and is selected again if it comes back" {
  var app = narrowed_app()
  app.open(2)
  app.toggle_english()
  app.open_next()
  expect app.open_key() == "c" and app.entry(app.selected)?.key == "b"

  app.toggle_english()
  expect app.listed() == "a b c" and app.entry(app.selected)?.key == "c"
}
