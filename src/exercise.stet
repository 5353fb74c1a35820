// A therapist's branching exercise, and the file that it's read from.
import time
import unicode

pub type Cues = List<Text> where it.size > 0
pub type Wait = Duration where 100ms <= it <= 10m

// Where a branch leads.
pub type Target = step(Size) | end

pub data Step {
  name: Text,
  // The lines that the learner sees. The name isn't shown, since it's usually the answer.
  shown: List<Text>,
  // In order from the smallest hint to the whole word.
  cues: Cues,
  // The silence before each hint. Without one, the first cue plays at once, and the rest need a
  // key.
  wait: Wait? = none,
  after_yes: Target,
  after_no: Target,
  after_skip: Target,
}

// It begins at the first step.
pub type Exercise { pub readonly steps: List<Step> } where steps.size > 0
  // No branch leads to a step that isn't there.
  claim every step in @steps { step.branches_within(@steps.size) }

spec fn Step.branches_within(self, count: Int) -> Bool {
  @after_yes.is_within(count) and @after_no.is_within(count) and @after_skip.is_within(count)
}

spec fn Target.is_within(self, count: Int) -> Bool {
  if self is :step(index) { index < count } else { true }
}

pub table Problem | message: LogLine {
  no_steps        | "the exercise has no steps"
  unknown_keyword | "expected step, show, wait, cue, yes, no or skip"
  missing_value   | "expected something after the first word"
  unprintable     | "the line has a control character"
  outside_step    | "this comes before the first step"
  reserved_name   | "a step can't be called end"
  repeated_name   | "another step has this name"
  repeated_branch | "the step already has this branch"
  unknown_step    | "no step has this name"
  no_cues         | "the step has no cues"
  bad_wait        | "expected a length of time from 100ms to 10m, such as 5s"
  repeated_wait   | "the step already has a wait"
}

pub data Mistake { line: Int, problem: Problem }

pub Mistake is Shown {
  fn text(self) -> LogLine { "line {@line} of the exercise: {@problem.message}" }
}

type BranchKind = yes | no | skip
data Branch { line: Int, to: Text }

// A step as it's written, before the names in its branches have been looked up.
data Draft {
  line: Int,
  name: Text,
  shown: List<Text> = [],
  cues: List<Text> = [],
  wait: Wait? = none,
  branches: Map<BranchKind, Branch> = Map(),
}

pub fn parse(text: Str) -> Exercise {
  drafts = read_drafts(text.trim_prefix("\u{feff}"))
  targets = targets_by_name(drafts)
  var steps = List<Step>()
  for index, draft in drafts {
    invariant steps.size == index and every step in steps { step.branches_within(drafts.size) }

    following: Target = if index + 1 < drafts.size { :step(index + 1) } else { :end }

    // A skip goes where a success would, so that it passes over any steps of extra help.
    after_yes = draft.target(:yes, targets) else following
    steps.push(Step {
      name: draft.name,
      shown: draft.shown,
      cues: Cues.of(draft.cues) else fail Mistake { line: draft.line, problem: :no_cues },
      wait: draft.wait,
      after_yes,
      after_no: draft.target(:no, targets) else following,
      after_skip: draft.target(:skip, targets) else after_yes,
    })
  }

  if steps.is_empty() { fail Mistake { line: 1, problem: :no_steps } }
  Exercise { steps }
}

fn read_drafts(text: Str) -> List<Draft> {
  var drafts = List<Draft>()
  for index, written in text.lines() {
    line = index + 1
    spaced = written.replace("\t", " ")
    content = unicode.trim(spaced)
    if content.is_empty() or content.starts_with("#") { continue }
    add_line(edit drafts, line, content) catch problem { fail Mistake { line, problem } }
  }

  drafts
}

fn add_line(edit drafts: List<Draft>, line: Int, content: Str) {
  if content.chars.any(c => c is '\u{0}'..='\u{1f}' | '\u{7f}'..='\u{9f}') {
    fail Problem.unprintable
  }

  (keyword, rest) = content.cut(' ')
  value = unicode.trim(rest else fail Problem.missing_value)
  if keyword == "step" { return drafts.push(Draft { line, name: value }) }

  edit draft = drafts.last() else fail Problem.outside_step
  match keyword {
    "show" => draft.shown.push(value)
    "cue" => draft.cues.push(value)
    "wait" => {
      if draft.wait is not none { fail Problem.repeated_wait }
      length = time.parse_duration(value) else fail Problem.bad_wait
      draft.wait = Wait.of(length) else fail Problem.bad_wait
    }
    else => {
      kind = BranchKind.from_name(keyword) else fail Problem.unknown_keyword
      if draft.branches.has(kind) { fail Problem.repeated_branch }
      draft.branches[kind] = Branch { line, to: value }
    }
  }
}

fn targets_by_name(drafts: [Draft]) -> Map<Text, Target> {
  claim if succeeds {
    every _, target in result { target.is_within(drafts.size) }
  }

  var targets = Map<Text, Target>()
  for index, draft in drafts {
    if draft.name == "end" { fail Mistake { line: draft.line, problem: :reserved_name } }
    if targets.has(draft.name) { fail Mistake { line: draft.line, problem: :repeated_name } }
    targets[draft.name] = :step(index)
  }

  targets["end"] = :end
  targets
}

// Returns none if the step has no branch of this kind.
fn Draft.target(self, kind: BranchKind, targets: Map<Text, Target>) -> Target? {
  branch = try @branches.get(kind)
  targets.get(branch.to) else fail Mistake { line: branch.line, problem: :unknown_step }
}
