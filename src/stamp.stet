// A time by both of the machine's clocks. Meals go by the wall clock, but someone can set that one,
// so gaps are measured by the time since boot wherever that's possible.
import io
import json { Json }
import time
import unix

pub data Stamp is Json { wall: Moment, boot: Text, uptime: time.Milliseconds }

pub fn read_boot_id() -> Text { io.read_text("/proc/sys/kernel/random/boot_id").trim() }

// The time since boot, which is the same in every process.
pub fn uptime() -> Duration {
  Duration.from_ms(Process.read_clock(:since_boot) / 1_000_000)
}

pub fn now(boot: Str) -> Stamp {
  Stamp { wall: Clock.now().round_down(1ms), boot, uptime: uptime() }
}

// The stamp for another time, if the clock isn't set in between. Before boot, its uptime is
// negative.
pub fn Stamp.moved_to(self, wall: Moment) -> Stamp {
  Stamp { wall, boot: @boot, uptime: @uptime + (wall - @wall) }
}

pub fn Stamp.since(self, earlier: Stamp) -> Duration {
  // Setting the clock can't shorten or lengthen a gap, unless the machine restarted during it.
  claim if @boot == earlier.boot { result == @uptime - earlier.uptime }
  claim if @boot != earlier.boot { result == max(@wall - earlier.wall, @uptime) }

  if @boot == earlier.boot { return @uptime - earlier.uptime }

  // Whatever the wall clock says, an earlier boot ended before this one began.
  max(@wall - earlier.wall, @uptime)
}

// A stamp's clocks are read one after the other, so two stamps can disagree a little on the time
// between them. If it's by this much, the wall clock has been set.
const least_setting = 1s

// How far apart they are. The wall clock says so exactly, unless it was set in between.
pub fn Stamp.distance(self, other: Stamp, now: Stamp) -> Duration {
  (by_wall, elapsed) = (@wall - other.wall, now.since(other) - now.since(self))
  if (by_wall - elapsed).abs() < least_setting { by_wall.abs() } else { elapsed.abs() }
}

// Whether this is the more recent, as seen from `now`. Two from earlier boots can seem as old.
pub fn Stamp.is_after(self, other: Stamp, now: Stamp) -> Bool {
  (age, other_age) = (now.since(self), now.since(other))
  age < other_age or (age == other_age and @wall > other.wall)
}
