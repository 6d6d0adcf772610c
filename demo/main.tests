import system { FakeLog, FakeStdout }

test "one pattern finds the offers on both pages" {
  var stdout = FakeStdout.new()
  code = with Console = edit stdout, Log = FakeLog.new() { main() }
  expect code == 0
  expect stdout.out.utf8_lossy().lines() == [
    "The plain page",
    "  Kettle: was $30, now $24",
    "  Toaster: was $45, now $39",
    "The redesigned page",
    "  Kettle: was $30, now $22",
    "  Toaster: was $45, now $35",
  ]
}

fn offers(source: Str) -> Text {
  var stdout = FakeStdout.new()
  with Console = edit stdout { print_offers(source) }
  stdout.out.utf8_lossy().trim()
}

test "a section isn't given the prices that come after it" {
  mixer = "<section><h2>Mixer</h2><p>Sold out</section>"
  expect offers("{mixer}Delivery is <b>$5</b>, or free over <b>$50</b></div>") fails _
}

test "an icon doesn't hide an offer" {
  icon = `<svg><path d="M0 0h8v8z"/></svg>`
  expect offers("<section><h2>Kettle</h2>{icon}<s>$30</s><b>$24</b></section>")
    == "Kettle: was $30, now $24"
}
