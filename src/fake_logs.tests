// Standard output and error as two files, which can run out of room halfway through a line.
import system { LogLevel, LogRecord }
import tasks
import time
import unix { Stderr }

pub data LogFile { text: Text = "", room: Size? = none }

fn LogFile.add(edit self, bytes: [u8]) -> Bool {
  fitting = bytes.first_items(@room else bytes.size)
  @text.add(fitting.utf8_lossy())
  @room = @room.map(room => room - fitting.size)
  fitting.size == bytes.size
}

// Returns what follows the time, in each line that has one at its start and has been ended.
pub fn LogFile.messages(self) -> List<Text> {
  @text.cut_last('\n').0.lines().filter_map(line => {
    (start, message) = line.cut(' ')
    if time.parse(start) is none { none } else { copy message }
  })
}

pub port Logs {
  add_output(bytes: [u8]) -> Bool
  add_error(bytes: [u8]) -> Bool
  output_delay() -> Duration
}

pub shared data FakeLogs {
  output: LogFile = LogFile {},
  error: LogFile = LogFile {},
  delay: Duration = 0s,  // for each write to standard output, as with a slow reader
}

pub FakeLogs is Logs {
  fn add_output(edit self, bytes: [u8]) -> Bool { @output.add(bytes) }
  fn add_error(edit self, bytes: [u8]) -> Bool { @error.add(bytes) }
  fn output_delay(self) -> Duration { @delay }
}

// These send every way of printing or logging to those files.
pub data ToOutput {}
pub data ToError {}

pub ToOutput is Console {
  fn print(self, t: Str) { _ = Logs.add_output("{t}\n") }
  fn line(self, l: LogLine) { _ = Logs.add_output("{l}\n") }
}

pub ToOutput is Stdout {
  fn write(self, data: [u8]) { _ = Logs.add_output(data) }
  fn flush(self) -> Stdout.flush { :done }

  fn write_unbuffered(self, data: [u8], _more_ms: Int) -> Stdout.write_unbuffered {
    _ = tasks.sleep(Logs.output_delay())
    if Logs.add_output(data) { :done } else { :failed(:full) }
  }
}

pub ToError is Log {
  fn line(self, s: LogLine) { _ = Logs.add_error("{s}\n") }
  fn record(self, r: LogRecord) { _ = Logs.add_error("{r}\n") }
  fn is_enabled(self, _level: LogLevel) -> Bool { true }
}

pub ToError is Stderr {
  fn write(self, bytes: [u8]) -> Stderr.write {
    if Logs.add_error(bytes) { :done } else { :failed(:full) }
  }
}
