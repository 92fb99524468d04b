// Helpers that suspend the daily farm's leader on its way to dispensing a's 08:00 meal.
import io
import server/scenarios {
  HostProcess, becomes_true, main_host, set_disk_fault, start_command, wait, write_file,
}
import ./farm { has_started, run_line, tanks_fed, visit }

with scenarios

pub type Point = before_start | after_start

// Replaces the controllers with one that has chosen a's 08:00 meal, and is suspended just before or
// just after it writes `started`.
pub fn suspend_at(point: Point) -> HostProcess {
  main_host().send_sigterm()
  leader = start_command(run_line)
  wait(1s)
  match point {
    :before_start => main_host().run_function(() => {
      _lock = io.lock("farm/journal") catch _ { panic("the journal is locked") }
      visit("08:00")
      leader.signal(:stop)
    })
    :after_start => {
      set_disk_fault(:slow(2s))
      visit("08:00")
      expect becomes_true(5s, has_started)
      leader.signal(:stop)
      set_disk_fault(:ok)
    }
  }

  expect tanks_fed() == "" and has_started() == (point is :after_start)
  leader
}

// Lets the leader flush a's 08:00 `started` entry, and suspends it as it then reads the orders.
pub fn suspend_before_dispensing(leader: HostProcess) {
  write_file("farm/orders/not-an-order", "")
  set_disk_fault(:slow(2s))
  visit("08:00")
  expect becomes_true(5s, has_started)
  set_disk_fault(:stalled("farm/orders"))
  wait(3s)
  leader.signal(:stop)
  set_disk_fault(:ok)
  expect tanks_fed() == ""
}

pub fn wake(leader: HostProcess) {
  leader.signal(:cont)
  wait(3s)
}
