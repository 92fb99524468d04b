// The leader's heartbeat. It only informs others, and the lock alone decides who leads.
import io
import json { Json }
import time
import unix
import ./proc
import ./stamp

// A controller was running at this uptime. A leader that's silent for `freeze_after` is frozen.
pub data Presence is Json {
  pid: Int,
  boot: Text,
  uptime: time.Milliseconds,
  freeze_after: time.Milliseconds,
}

pub fn own(boot: Str, freeze_after: Duration) -> Presence {
  Presence { pid: Process.pid(), boot, uptime: stamp.uptime(), freeze_after }
}

// A process that has reused the pid started after the controller was last seen.
pub fn Presence.is_alive(self, boot: Str) -> Bool {
  @boot == boot and proc.find(@pid) is some(process) and process.started() <= @uptime
}

// It's written in place, at a fixed size and with no flush, which spares the disk and needs no
// room.
pub fn beat(folder: Path, leader: Presence) {
  file = io.open_to_write("{folder}/heartbeat", durable: false)
  file.write_at(0, json.encode(leader).pad_end(199) + "\n")
}

pub fn last_beat(folder: Path) -> Presence? { read_presence("{folder}/heartbeat") }

// A power cut may leave anything in such a file, but then its writer is gone too.
fn read_presence(path: Path) -> Presence? {
  contents = io.read(path) catch io.Error { reason: :missing, .. } { return none }
  json.try_decode<Presence>(try contents.utf8())
}

// How long a standby has watched the heartbeat stay the same.
pub type Silence {
  pub readonly beat: Presence? = none,
  pub readonly length: Duration = 0s,
  looked_at: MonotonicTime,
}

pub fn Silence.new(now: MonotonicTime) -> Silence { Silence { looked_at: now } }

pub fn Silence.observe(edit self, take beat: Presence?, now: MonotonicTime) {
  // If the standby was paused too, as when a virtual machine is, most of that time doesn't count.
  @length = if beat == @beat { @length + min(now - @looked_at, 500ms) } else { 0s }
  @beat = beat
  @looked_at = now
}
