import tasks

fn actions(typed: Str) -> List<Action> {
  var keyboard = Keyboard.new()
  keyboard.read(typed)
}

test "each choice has a key, with or without Caps Lock" {
  expect actions(each("rsmynk", " SMYNK")) == Choice.all.map(choice => Action.choose(choice))
  expect actions("hq\u{3}\u{4}") == [:hush, :quit, :quit, :quit]
}

test "other keys do nothing, even if their sequences have letters" {
  expect actions("x\r\né\u{1b}OQ\u{1b}OS\u{1b}[H") == []
}

test "a stray Esc doesn't swallow the next key" {
  var keyboard = Keyboard.new()
  expect keyboard.read("\u{1b}") == []
  _ = tasks.sleep(50ms)
  expect keyboard.read("") == [] and keyboard.read("[") == []
  expect keyboard.read("k") == [:choose(:skip)]
}
