// How a run prints. An ordinary print stops every task while nobody is reading, so calls to the
// controllers would time out, and a signal would go unheeded.
import io
import tasks

// Once a run is canceled, a line that isn't read in this long is dropped.
const time_to_read = 2s

// Waits for a slow reader, but holds up only the task that calls it.
pub fn print(lines: Str) {
  io.write_stdout(lines) catch e {
    if e.reason is :canceled {
      tasks.uncanceled(time_to_read, () => io.write_stdout(lines)) catch _ {}
    } else {
      // There's no reader to wait for. Losing an ordinary print is what cancels the run if the
      // pipe is closed, or else makes the exit code say that output was lost.
      Stdout.write(lines)
    }
  }
}
