test "a step has its lines, cues and branches" {
  exercise = parse("""
    # Breakfast
    step coffee
      show What do you drink?
      cue k
      cue a cup of coffee
      yes end
      no coffee
      skip green tea

    step green tea
      cue tea
    """)

  expect exercise.steps[0] == Step {
    name: "coffee",
    shown: ["What do you drink?"],
    cues: ["k", "a cup of coffee"],
    after_yes: :end,
    after_no: :step(0),
    after_skip: :step(1),
  }
}

test "without a branch, an answer leads to the following step, and a skip goes where yes does" {
  steps = parse("step a\ncue a\nyes c\nstep b\ncue b\nstep c\ncue c").steps
  expected: List<(Target, Target, Target)> = [
    (:step(2), :step(1), :step(2)),
    (:step(2), :step(2), :step(2)),
    (:end, :end, :end),
  ]
  expect steps.map(step => (step.after_yes, step.after_no, step.after_skip)) == expected
}

test "a file may have a byte-order mark, tabs and CR LF" {
  expect parse("\u{feff}step\tcafé\r\n\tcue\tcafé \r\n").steps[0].cues == ["café"]
}

test "a mistake is reported with its line" {
  expect parse("# nothing") fails Mistake { line: 1, problem: :no_steps }
  expect parse("step a\nsay a") fails Mistake { line: 2, problem: :unknown_keyword }
  expect parse("step a\ncue  ") fails Mistake { line: 2, problem: :missing_value }
  expect parse("step a\nshow \u{1b}[2J") fails Mistake { line: 2, problem: :unprintable }
  expect parse("\ncue a") fails Mistake { line: 2, problem: :outside_step }
  expect parse("step end\ncue a") fails Mistake { line: 1, problem: :reserved_name }
  expect parse("step a\ncue a\nstep a\ncue b") fails Mistake { line: 3, problem: :repeated_name }
  expect parse("step a\ncue a\nno a\nno end") fails Mistake { line: 4, problem: :repeated_branch }
  expect parse("step a\ncue a\nyes b") fails Mistake { line: 3, problem: :unknown_step }
  expect parse("step a\ncue a\nstep b") fails Mistake { line: 3, problem: :no_cues }
}

test "a step may have a wait from 100ms to 10 minutes" {
  (written, length) = each(("100ms", 100ms), ("2.5s", 2500ms), ("1m 30s", 90s), ("10m", 600s))
  steps = parse("step a\ncue a\nwait {written}\nstep b\ncue b").steps
  expect steps[0].wait == length and steps[1].wait is none
}

test "a bad length or a second wait is a mistake" {
  length = each("0s", "2", "11m", "99999us", "10m1us", "-5s", "soon")
  expect parse("step a\nshow a\nwait {length}\ncue a") fails Mistake { line: 3, problem: :bad_wait }
  expect parse("step a\nshow a\nwait 2s\nwait 2s") fails Mistake {
    line: 4,
    problem: :repeated_wait,
  }
}

type Keyword = step | cue | yes | no | skip
type Name = a | b | end

test "every branch of an accepted exercise leads somewhere" (lines: List<(Keyword, Name)>) {
  text = lines.map(((keyword, name)) => "{keyword.name} {name.name}\ncue x\n").join("")
  exercise = parse("step a\ncue a\n{text}") catch _ { return }
  for step in exercise.steps {
    for target in [step.after_yes, step.after_no, step.after_skip] {
      if target is :step(index) { expect index < exercise.steps.size }
    }
  }
}

const breakfast: [u8] = embed "../examples/breakfast.txt"

test "the example is a valid exercise" {
  steps = parse(breakfast.utf8_lossy()).steps
  expect steps.map(step => step.name) == ["coffee", "coffee in a phrase", "toast"]
  expect steps[0].wait == 5s and steps[1].wait is none and steps[2].wait == 8s
}
