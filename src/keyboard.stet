// Turns what the learner types into actions.
import extra/tui
import ./moves { Choice }

pub type Action = choose(Choice) | hush | quit

pub const help = "r repeat, s slower, m more help, y said it, n not yet, k skip, h hush, q quit"

// An unfinished sequence is forgotten after this long without input.
const max_pause = 1s

table action_for(letter: Char) -> Action? {
  'r' or ' ' => :choose(:repeat)
  's'        => :choose(:slower)
  'm'        => :choose(:more)
  'y'        => :choose(:yes)
  'n'        => :choose(:no)
  'k'        => :choose(:skip)
  'h'        => :hush
  'q'        => :quit
  else       => none
}

// Keys such as F2 send sequences that end in a letter, so the input has to be parsed.
pub type Keyboard {
  parser: tui.InputParser,
  // When to stop expecting the rest of a sequence, so that a stray Esc can't swallow later keys.
  pub readonly deadline: MonotonicTime? = none,
  last_input: MonotonicTime? = none,
}

pub fn Keyboard.new() -> Keyboard { Keyboard { parser: tui.InputParser.new(256) } }

// `bytes` is empty if nothing has been typed since the last call.
pub fn Keyboard.read(edit self, bytes: [u8]) -> List<Action> {
  now = Clock.monotonic()

  // A flush wouldn't do, since the parser would still wait for the end of a paste.
  if @last_input is some(time) and now - time >= max_pause { self = Keyboard.new() }

  if not bytes.is_empty() {
    @last_input = now
    @parser.push(bytes)
  } else if @deadline is some(deadline) and now >= deadline {
    @parser.flush()
  } else {
    return []
  }

  var actions = List<Action>()
  while @parser.next_without_alt() is some(event) {
    match event {
      :key(:char(letter), :plain) => actions.push(action_for(letter.lower_ascii()) else continue)
      :key(:char('c' | 'd'), :ctrl) => actions.push(:quit)
      else => {}
    }
  }

  @deadline = @parser.next_timeout().map(timeout => now + timeout)
  actions
}
