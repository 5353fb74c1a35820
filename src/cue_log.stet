// The saved list of the cues that were played, which is a CSV file that each session adds to.
import ./csv_file { CsvFile }
import ./exercise { Exercise }
import ./playback { Played }

const header = "time,step,cue,text,speed,result,samples_played,samples\n"

pub fn file(path: Path) -> CsvFile {
  CsvFile { option: "--log", title: "the list of cues", path, header }
}

pub fn row(played: Played, exercise: Exercise, now: Moment) -> Text {
  position = played.position
  csv_file.row([
    "{now}",
    exercise.steps[position.step].name,
    "{position.cue_number()}",
    position.prompt(exercise).text,
    "{position.speed.percent}",
    if played.is_heard() { "heard" } else { "cut short" },
    "{played.confirmed}",
    "{played.length}",
  ])
}
