// The saved results, which are a CSV file with a row for each visit to a step.
import ./csv_file { CsvFile }
import ./exercise { Exercise }
import ./visits { Answer, Result }

const header = "session,step,answer,help,seconds\n"

table describe(answer: Answer) -> Str {
  :said_it => "said it"
  :not_yet => "not yet"
  :skipped => "skipped"
  :stopped => "stopped"
}

pub fn file(path: Path) -> CsvFile {
  CsvFile { option: "--results", title: "the results", path, header }
}

pub fn row(settled: Result, exercise: Exercise, session_began: Moment) -> Text {
  Result { visit, help } = settled
  tenths = visit.time / 100ms
  csv_file.row([
    "{session_began}",
    exercise.steps[visit.step].name,
    describe(visit.answer),
    "{help}",
    "{tenths / 10}.{tenths % 10}",
  ])
}
