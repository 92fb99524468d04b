// The leader's heartbeat and the list of standbys. They only inform others, and the lock alone
// decides who leads.
import crc
import io
import json { Json }
import time
import unix
import ./proc
import ./schedule { Plan }
import ./stamp

// A controller was running at this uptime. A leader that's silent for `freeze_after` is frozen.
pub data Presence is Json {
  pid: Int,
  boot: Text,
  uptime: time.Milliseconds,
  freeze_after: time.Milliseconds,
  schedule: u32,           // a checksum, to show whether two controllers have the same one
  is_stuck: Bool = false,  // behind a dispenser that can't be killed
}

pub fn own(boot: Str, freeze_after: Duration, plans: List<Plan>) -> Presence {
  schedule = crc.crc32(0, json.encode(plans))
  Presence { pid: Process.pid(), boot, uptime: stamp.uptime(), freeze_after, schedule }
}

pub fn Presence.renewed(self) -> Presence { Presence { ..self, uptime: stamp.uptime() } }

// A process that has reused the pid started after the controller was last seen.
pub fn Presence.is_alive(self, boot: Str) -> Bool {
  @boot == boot and proc.find(@pid) is some(process) and process.started() <= @uptime
}

// A standby has no heartbeat, since a disk that hangs would then keep it from sounding the alarm.
pub fn Presence.is_suspended(self) -> Bool { proc.find(@pid)?.is_suspended else false }

// It's written in place, at a fixed size and with no flush, which spares the disk and needs no
// room.
pub fn beat(folder: Path, leader: Presence) {
  file = io.open_to_write("{folder}/heartbeat", durable: false)
  file.write_at(0, json.encode(leader).pad_end(199) + "\n")
}

pub fn last_beat(folder: Path) -> Presence? { read_presence("{folder}/heartbeat") }

pub fn join_standbys(folder: Path, standby: Presence) {
  io.make_folders("{folder}/standbys", durable: false)
  io.save("{folder}/standbys/{standby.pid}", json.encode(standby), durable: false)
}

// A new leader removes itself from the list, along with any standbys that have died.
pub fn leave_standbys(folder: Path, boot: Str) {
  for pid in listed_standbys(folder) {
    if pid == Process.pid() or live_standby(folder, pid, boot) is none {
      io.remove("{folder}/standbys/{pid}", durable: false)
    }
  }
}

pub fn standbys(folder: Path, boot: Str) -> List<Presence> {
  listed_standbys(folder).filter_map(pid => live_standby(folder, pid, boot))
}

fn listed_standbys(folder: Path) -> List<Int> {
  names = io.list_names("{folder}/standbys") catch io.Error { reason: :missing, .. } { return [] }
  names.filter_map(name => name.to_int())
}

fn live_standby(folder: Path, pid: Int, boot: Str) -> Presence? {
  standby = try read_presence("{folder}/standbys/{pid}")
  if standby.is_alive(boot) { standby } else { none }
}

// A power cut may leave anything in such a file, but then its writer is gone too.
fn read_presence(path: Path) -> Presence? {
  contents = io.read(path) catch io.Error { reason: :missing, .. } { return none }
  json.try_decode<Presence>(try contents.utf8())
}

// How long a standby has watched the heartbeat stay the same.
pub type Silence {
  pub readonly beat: Presence? = none,
  pub readonly length: Duration = 0s,
  looked_at: MonotonicTime,
}

pub fn Silence.new(now: MonotonicTime) -> Silence { Silence { looked_at: now } }

pub fn Silence.observe(edit self, take beat: Presence?, now: MonotonicTime) {
  // If the standby was paused too, as when a virtual machine is, most of that time doesn't count.
  @length = if beat == @beat { @length + min(now - @looked_at, 500ms) } else { 0s }
  @beat = beat
  @looked_at = now
}
