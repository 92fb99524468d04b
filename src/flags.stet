// The flags that the technician hasn't acknowledged. Those that she has are listed in a file of
// their own, since only a leader writes the journal.
import io
import zone { LocalTime }
import ./entries
import ./ledger { Flag, Ledger }

pub fn read_acknowledged(folder: Path) -> Set<Text> {
  names = io.read(file_in(folder)) catch io.Error { reason: :missing, .. } { [] }
  Set.of(names.utf8_lossy().lines().map(name => copy name))
}

pub fn acknowledge(folder: Path, flags: [Flag]) {
  io.append_lines(file_in(folder), flags.map(flag => "{flag.name}\n").join(""))
}

fn file_in(folder: Path) -> Path { "{folder}/acknowledged" }

pub fn unacknowledged(ledger: Ledger, acknowledged: Set<Text>) -> List<Flag> {
  claim every tank: Text, meal: LocalTime {
    if ledger.is_in_doubt(tank, meal) and not acknowledged.has(entries.meal_name(tank, meal)) {
      not result.is_empty()
    }
  }

  ledger.flags().filter(flag => not acknowledged.has(flag.name))
}

// Why a leader is looking at the flags. On a routine look, the ledger's are the same as before.
pub type Occasion = routine | new_flag | takeover

// What a leader's `flagged` alarm is about. It's kept, since finding that visits every meal.
pub type Reminder {
  pub readonly message: Text? = none,
  folder: Path,
  names: Set<Text> = Set(),
  acknowledged: Set<Text> = Set(),
  file_as_read: io.Stat? = none,
}

pub fn Reminder.new(folder: Path) -> Reminder { Reminder { folder } }

// Returns whether the earlier alarm is over, so that any flags now are a new cause.
pub fn Reminder.update(edit self, ledger: Ledger, occasion: Occasion) -> Bool {
  // A file that can't be read mustn't stop the feeding or the alarm.
  has_changed = @reread() catch _ { false }
  if occasion is :routine and not has_changed { return false }

  flags = unacknowledged(ledger, @acknowledged)
  earlier = replace(edit @names, Set.of(flags.map(flag => copy flag.name)))
  @message = summary(flags)

  // There may have been no look between an `ack` and the next flag.
  not @names.has_any(earlier) or (occasion is :takeover and not earlier.has_all(@names))
}

// Returns whether the file had changed.
fn Reminder.reread(edit self) -> Bool {
  file = io.stat(file_in(@folder))
  if file == @file_as_read { return false }
  @acknowledged = read_acknowledged(@folder)
  @file_as_read = file
  true
}

fn summary(flags: [Flag]) -> Text? {
  latest = try flags.max_by(flag => (flag.meal.date, flag.meal.time))
  count = flags.size.with_noun("unacknowledged flag", "unacknowledged flags")
  "{count}, and the latest is {latest.name}: {latest.doubt}"
}
