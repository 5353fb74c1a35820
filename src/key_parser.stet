// Turns what the learner types into actions.
import extra/tui
import ./moves { Choice }

pub type Action = choose(Choice) | hush | quit

pub const help = "r repeat, s slower, m more help, y said it, n not yet, k skip, h hush, q quit"

// An unfinished sequence is forgotten after this long without input.
const max_pause = 1s

table action_for(letter: Char) -> Action? {
  'r' or ' ' => :choose(:repeat)
  's'        => :choose(:slower)
  'm'        => :choose(:more)
  'y'        => :choose(:yes)
  'n'        => :choose(:no)
  'k'        => :choose(:skip)
  'h'        => :hush
  'q'        => :quit
  else       => none
}

// Keys such as F2 send sequences that end in a letter, so the input has to be parsed.
pub type KeyParser {
  parser: tui.InputParser,
  last_input: MonotonicTime = MonotonicTime.distant_past(),
}

pub fn KeyParser.new() -> KeyParser { KeyParser { parser: tui.InputParser.new(256) } }

pub fn KeyParser.read(edit self, bytes: [u8]) -> List<Action> {
  @forget_if_stale()
  @last_input = Clock.monotonic()
  @parser.push(bytes)
  @take_actions()
}

// How much longer to expect the rest of a sequence, if one has begun.
pub fn KeyParser.time_left(self) -> Duration? { (try @parser.next_timeout()) - @time_since_input() }

// Gives up on a sequence whose time is up, so that a stray Esc can't swallow later keys. Only call
// it if no input is waiting, since that may be the rest.
pub fn KeyParser.expire(edit self) -> List<Action> {
  if (@time_left() else forever) > 0s { return [] }
  @forget_if_stale()
  @parser.flush()
  @take_actions()
}

fn KeyParser.time_since_input(self) -> Duration { Clock.monotonic() - @last_input }

// A flush wouldn't do, since the parser would still wait for the end of a paste.
fn KeyParser.forget_if_stale(edit self) {
  if @time_since_input() >= max_pause { self = KeyParser.new() }
}

fn KeyParser.take_actions(edit self) -> List<Action> {
  var actions = List<Action>()
  while @parser.next_without_alt() is some(event) {
    match event {
      :key(:char(letter), :plain) => actions.push(action_for(letter.lower_ascii()) else continue)
      :key(:char('c' | 'd'), :ctrl) => actions.push(:quit)
      else => {}
    }
  }

  actions
}
