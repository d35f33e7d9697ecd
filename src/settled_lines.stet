// The line of standard output that records each settled notice.
//
// These lines don't wait as alerts do, in an Outbox beside the work. They're the label's record of
// each removal, so even a restart mustn't lose one. The work therefore stops until they're out:
// their notices stay open on the disk meanwhile, and a restart would ask again and print them.
import tasks
import ./alerts { Alerts }
import ./entries { Action, Status }
import ./listings { Listing }
import ./outputs

const pause_between_tries = 1s

// One distributor's lines, from one round.
pub type SettledLines { distributor: Text, pub readonly unprinted: List<Text> = [] }

pub fn SettledLines.new(distributor: Str) -> SettledLines { SettledLines { distributor } }

pub fn SettledLines.add(edit self, action: Action, listing: Listing, status: Status) {
  @unprinted.push("{Clock.now()} {@distributor}: {action} {listing}: {status}")
}

// Waits until every line is printed, or returns false if the task is canceled first.
pub fn SettledLines.print(edit self, edit alerts: Alerts) -> Bool {
  claim if result {
    every line in old @unprinted { outputs.print(line) returned :done }
  }

  for line in replace(edit @unprinted, []) {
    if not print_line(line, edit alerts) { return false }
  }

  true
}

fn print_line(line: Str, edit alerts: Alerts) -> Bool {
  loop {
    _ = alerts.catch_up()  // A slow reader can keep the loop here for long, even if no try fails.
    match outputs.print(line) {
      :done => break
      :unread => {}
      :failed(reason) => alerts.check(:output, "{reason}")
    }

    if tasks.sleep(pause_between_tries) is not :woke { return false }
  }

  alerts.check(:output, none)
  true
}
