// Saves the files in state/. A save holds files open while it waits for the disk, so if hundreds of
// maneuvers all saved at once, the process would run out of file descriptors.
import io
import semaphore
import tasks

pub shared port Saves = semaphore.Semaphore

pub fn new_limit() -> semaphore.Semaphore { semaphore.Semaphore.new(16) }

pub fn save(path: Path, contents: [u8]) {
  semaphore.with_permit(Saves, () => io.save(path, contents)) catch tasks.CancelReason(_) {
    fail io.error(path, :canceled)
  }
}
