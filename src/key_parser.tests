import tasks

fn actions(typed: Str) -> List<Action> {
  var parser = KeyParser.new()
  parser.read(typed)
}

test "each choice has a key, with or without Caps Lock" {
  expect actions(each("rsmynk", " SMYNK")) == Choice.all.map(choice => Action.choose(choice))
  expect actions("hq\u{3}\u{4}") == [:hush, :quit, :quit, :quit]
}

test "other keys do nothing, even if their sequences have letters" {
  expect actions("x\r\né\u{1b}OQ\u{1b}OS\u{1b}[H") == []
}

test "a stray Esc doesn't swallow the next key" {
  var parser = KeyParser.new()
  expect parser.read("\u{1b}") == []
  _ = tasks.sleep(50ms)
  expect parser.expire() == [] and parser.read("[") == []
  expect parser.read("k") == [:choose(:skip)]
}

// Pieces of the sequences that a terminal can send.
table Fragment | bytes: Str {
  escape       | "\u{1b}"
  control      | "\u{1b}["
  function     | "\u{1b}O"
  mouse        | "\u{1b}[M"
  reply        | "\u{1b}]11;"
  device       | "\u{1b}P1"
  paste        | "\u{1b}[200~"
  paste_end    | "\u{1b}[201~"
  paste_tail   | "[200~"
  number       | "20"
  letter       | "x"
}

// Lets `time` pass with no input, and wakes at each deadline as the runner does.
fn KeyParser.idle(edit self, time: Duration) -> List<Action> {
  end = Clock.monotonic() + time
  var found = List<Action>()
  while @time_left() is some(left) and Clock.monotonic() + left <= end {
    _ = tasks.sleep(left)
    found.append(@expire())
  }

  _ = tasks.sleep(end - Clock.monotonic())
  found
}

test "whatever came before, every key works after a second without input" (
  fragments: List<(Fragment, Bool)>,
  last_byte: u8?,
  is_suspended: Bool,
) {
  var parser = KeyParser.new()
  for (fragment, is_late) in fragments {
    if is_late { _ = parser.idle(100ms) }
    _ = parser.read(fragment.bytes)
  }

  if last_byte is some(byte) { _ = parser.read([byte]) }
  if is_suspended { _ = tasks.sleep(1s) } else { expect parser.idle(1s) == [] }
  expect parser.read("yh\u{3}") == [:choose(:yes), :hush, :quit]
}

test "a paste that keeps coming is never taken for keys, however long it lasts" {
  var parser = KeyParser.new()
  for piece in ["\u{1b}", "[200~", "y", "k".repeat(1000), "q\u{1b}[2", "01~"] {
    expect parser.read(piece) == [] and parser.idle(900ms) == []
  }

  expect parser.read("h") == [:hush]
}
