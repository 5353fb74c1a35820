// The saved list of the cues that were played, which is a CSV file that each session adds to.
import cores
import csv
import io
import queue
import tasks
import ./exercise { Exercise }
import ./playback { Played }

const header = "time,step,cue,text,speed,result,samples_played,samples\n"

// How long another program may keep the file locked.
const lock_wait = 10s

pub fn row(played: Played, exercise: Exercise, now: Moment) -> Text {
  cue = played.cue
  var writer = csv.Writer.for_people(',', line_ending: :lf)
  writer.write_row([
    "{now}",
    exercise.steps[cue.step].name,
    "{cue.cue + 1}",
    cue.prompt(exercise).text,
    "{cue.speed.percent}",
    if played.is_heard() { "heard" } else { "cut short" },
    "{played.confirmed}",
    "{played.length}",
  ])
  writer.take_text()
}

// Runs `work`, and saves each row that it passes to its argument. Another task does the saving, so
// that a slow disk holds up neither the sound nor the keys. If a save fails, `work` is canceled.
// If both fail, this fails as the save did, since nothing else would show that a row is missing.
pub fn with_log<E>(path: Path, work: fn(fn(Text)) fails E) {
  // Find out now if the list can't be saved, and not after the learner has begun.
  io.append_lines(path, "", header, lock_wait)

  (failure, _) = queue.Queue<Text>.new(Size.largest()).with_handle(
    rows => tasks.all(
      () => {
        work(row => if not queue.try_put(rows, row) {
          panic("the queue is open, and has no limit")
        }) catch e {
          queue.close(rows)
          return some(e)
        }

        queue.close(rows)
        none
      },
      // The last rows come after a signal or a failure, so only the queue's closing ends this.
      () => tasks.uncanceled(forever, () => {
        while queue.pop(rows) is :ok(row) {
          cores.without_blocking(() => io.append_lines(path, row, header, lock_wait))
        }
      }),
    )
  )
  if take failure is some(e) { fail e }
}
