// Values for the other tests. Their day is 2027-03-01, and the machine booted as it began.
import time
import zone { LocalTime }
import ./orders { Order, Period, Serve }
import ./stamp { Stamp }

pub fn meal(clock: Str, days_later: Int = 0) -> LocalTime {
  date = time.Date.of(2027, 3, 1)?.plus_days(days_later) else panic("bad date")
  LocalTime { date, time: time.TimeOfDay.parse(clock) else panic("bad time") }
}

pub fn at(clock: Str, days_later: Int = 0) -> Stamp {
  local = meal(clock, days_later)
  wall = local.date.at(local.time)
  Stamp { wall, boot: "first", uptime: wall - meal("00:00").date.start_of_day() }
}

pub fn after(start: Stamp, passed: Duration) -> Stamp {
  Stamp { ..start, wall: start.wall + passed, uptime: start.uptime + passed }
}

pub fn fast(tank: Str, from: Str, until: Str) -> Order {
  period = Period { from: at(from).wall, until: at(until).wall }
  Order { id: "fast {tank} {from}", tank, action: :fast(period), at: at("00:00") }
}

pub fn serve(tank: Str, due: Str, asked: Str) -> Order {
  Order {
    id: "serve {tank} {asked}",
    tank,
    action: :serve(Serve { meal: meal(due) }),
    at: at(asked),
  }
}

// What /proc/PID/stat has for a process that started at that uptime.
pub fn stat_line(
  pid: Int,
  session: Int,
  started: Duration,
  state: Str = "S",
  threads: Int = 1,
) -> Text {
  "{pid} (feed) {state} 1 {session} {session} 0 -1 4194304 63 0 1 0 0 0 0 0 20 0 {threads} 0 "
    + "{started / 10ms} 2605056 327\n"
}
