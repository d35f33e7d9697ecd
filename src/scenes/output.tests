// Each settled notice gets its line, even if standard output fails.
import server/scenarios { Peers, checkpoint, main_host, set_disk_fault, start_command, wait }
import /src/fake_logs { FakeLogs, Logs }
import /src/fakes { FakeDistributors }
import /src/main { with_licenses, with_logs }
import /src/samples { expired, numbered, song }
import ./helpers {
  Room, Seconds, Stop, is_all_settled, is_record_complete, run_arguments, start_worker, stop_worker,
  write_licenses,
}

with scenarios, Peers = FakeDistributors {}, Logs = FakeLogs {}

type OutputStep =
  | expire_another
  | renew_the_last
  | leave_room(Room)
  | let_grow
  | fill_disk
  | restart(Stop)

type OutputStory = List<(OutputStep, Seconds)> where it.size <= 8

test "however its writes fail, and whenever the worker is restarted, each settled notice gets its line" (
  first_room: Room,
  story: OutputStory,
) {
  with_logs([numbered(1, "2027-02-28")], () => {
    var listed: List<Text> = [numbered(1, "2027-02-28")], count = 1
    Logs.output.room = first_room
    start_worker()
    for (step, seconds) in story {
      wait(100ms + Duration.from_seconds(seconds))
      match step {
        :expire_another => {
          count += 1
          listed.push(numbered(count, "2027-02-28"))
        }
        :renew_the_last => listed.push(numbered(count))
        :leave_room(room) => Logs.output.room = room
        :let_grow => Logs.output.room = none
        :fill_disk => set_disk_fault(:full, optional: true)
        :restart(stop) => {
          stop_worker(stop)

          // Here a worker can't look at how its file ends, so test/stdout_full.py tries that.
          Logs.output.text.add("\n")
          set_disk_fault(:ok)
          main_host().start()
        }
      }

      if step is :expire_another | :renew_the_last { write_licenses(listed) }
    }

    wait(1m)
    Logs.output.room = none
    set_disk_fault(:ok)
    wait(2m)
    expect is_all_settled() and is_record_complete()
  })
}

test "a closed pipe ends the worker, and a restart prints the line" {
  with_licenses([expired("DE")], () => {
    worker = start_command(run_arguments)
    worker.close_output()
    expect worker.wait_for_exit(1m) == 141

    since = checkpoint()
    start_worker()
    wait(1m)
    expect since.output().count("withdraw {song} in DE: done\n") == 2
  })
}
