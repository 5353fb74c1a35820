// Turns what the learner types into actions.
import extra/tui
import ./moves { Choice }

pub type Action = choose(Choice) | hush | quit

pub const help = "r repeat, s slower, m more help, y said it, n not yet, k skip, h hush, q quit"

table action_for(letter: Char) -> Action? {
  'r' or ' ' => :choose(:repeat)
  's'        => :choose(:slower)
  'm'        => :choose(:more)
  'y'        => :choose(:yes)
  'n'        => :choose(:no)
  'k'        => :choose(:skip)
  'h'        => :hush
  'q'        => :quit
  else       => none
}

// Keys such as F2 send sequences that end in a letter, so the input has to be parsed.
pub type Keyboard { parser: tui.InputParser }

pub fn Keyboard.new() -> Keyboard { Keyboard { parser: tui.InputParser.new(256) } }

pub fn Keyboard.read(edit self, bytes: [u8]) -> List<Action> {
  // A terminal sends a key's bytes together. Waiting for the rest of a sequence would let a stray
  // Esc swallow the keys after it.
  @parser.push(bytes)
  @parser.flush()

  var actions = List<Action>()
  while @parser.next_without_alt() is some(event) {
    match event {
      :key(:char(letter), :plain) => actions.push(action_for(letter.lower_ascii()) else continue)
      :key(:char('c' | 'd'), :ctrl) => actions.push(:quit)
      else => {}
    }
  }

  actions
}
