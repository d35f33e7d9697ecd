// The .alive file, whose time tells monitoring that a distributor's work is going on.
import file_details
import io
import system

// Only the loop itself may call this, since a task of its own would go on while the work was stuck.
pub fn give(path: Path) {
  claim never uses files except [io.open_to_write, file_details.set_metadata]

  file = io.open_to_write(path, durable: false)
  file_details.set_metadata(file, modified: system.FileTime.of(Clock.now()))
}
