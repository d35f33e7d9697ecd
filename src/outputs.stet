// Writes whole lines to the standard streams, and says when it couldn't. Console and Log don't.
import io
import sockets { Signals }
import system
import tasks
import unix { SignalKind, Stderr }

// How long one try waits for a reader, even after a stop.
const time_for_reader = 2s

type Stream = output | error

// The streams whose last write failed, and so may have left part of a line. Both distributors'
// loops write to them.
shared port Torn = TornStreams { has, set }

default Torn = TornStreams {}

type TornStreams { streams: Set<Stream> = Set() }

fn TornStreams.has(self, stream: Stream) -> Bool { @streams.has(stream) }

fn TornStreams.set(edit self, stream: Stream, is_torn: Bool) {
  if is_torn { @streams.add(stream) } else { @streams.swap_remove(stream) }
}

pub type Printed =
  | done
  | unread  // The reader hasn't made room for it yet.
  | failed(system.FsError)

// Tries to print a line. A closed pipe ends the program, as it does for any other print.
pub fn print(line: Str) -> Printed {
  claim if result is :done {
    any Stdout.write_unbuffered(written, _) returned :done { is_whole(written, line) }
  }

  text = on_its_own_line(:output, line)
  written =
    tasks.uncanceled(time_for_reader, () => Stdout.write_unbuffered(text, time_for_reader.ms()))
  if written is :timed_out | :canceled { return :unread }
  Torn.set(:output, written is not :done)
  match written {
    :done => :done
    :failed(:closed) => end_by(:pipe)
    :failed(reason) => :failed(reason)
    :torn(_) => :unread
    else => :failed(:other)
  }
}

// Tries to write a line to standard error, and returns whether it did. This blocks every task for
// as long as a reader has no room.
pub fn log(line: LogLine) -> Bool {
  claim result == any Stderr.write(written) returned :done { is_whole(written, line) }

  is_written = Stderr.write(on_its_own_line(:error, line)) is :done
  Torn.set(:error, not is_written)
  is_written
}

spec fn is_whole(written: [u8], line: Str) -> Bool {
  written == "{line}\n".bytes or written == "\n{line}\n".bytes
}

fn end_by(signal: SignalKind) -> never {
  Signals.exit_with_signal(signal)
  tasks.quit(signal.exit_code())
}

// If a write broke off, in this run or an earlier one, what it left is ended first.
fn on_its_own_line(stream: Stream, line: Str) -> Text {
  is_torn = if last_byte(stream) is some(byte) { byte != '\n' } else { Torn.has(stream) }
  if is_torn { "\n{line}\n" } else { "{line}\n" }
}

// Returns none unless the stream goes to a file that has a byte, and can be read back.
fn last_byte(stream: Stream) -> u8? {
  path: Path = if stream is :output { "/dev/stdout" } else { "/dev/stderr" }
  {
    stat = try io.stat(path)
    if stat.kind is not :file or stat.size == 0 { return none }
    (try io.open(path).read_exact(stat.size - 1, 1))[0]
  } catch _ {
    none
  }
}
