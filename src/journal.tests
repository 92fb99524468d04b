import system { FakeDisk }
import ./entries { Dispenser, Dropped, Event, Feeding, Schedule }
import ./examples { at, fast, meal }
import ./schedule
import ./stamp { Stamp }

with Fs, Disk, FileInfo, FileControl = FakeDisk.new()

fn entry_for(tank: Str) -> Entry {
  Entry { event: :dropped(Dropped { tank, meal: meal("08:00"), reason: :gap }), at: at("11:00") }
}

fn leader_with(tanks: [Str]) -> Journal {
  io.make_folders("farm")
  var leader = Journal("farm")
  _ = leader.recover()
  for tank in tanks { leader.record(entry_for(tank)) }
  leader
}

fn Journal.tanks(self) -> Text {
  ["a", "b", "c"].filter(tank => @ledger.is_settled(tank, meal("08:00"))).join("")
}

test "an entry reads back, from one line" (entry: Entry) {
  line = encode(entry)
  expect decode(line) == entry and line.find('\n') == line.size - 1
}

test "a feeding that an earlier release recorded is counted once" {
  var ledger = Ledger.new()
  for event in [
    `{"type":"started","tank":"a","meal":"2027-03-01T08:00:00","grams":10,"day":"2027-03-01"}`,
    `{"type":"running","pid":99,"started":1000}`,
    `{"type":"ended","tank":"a","meal":"2027-03-01T08:00:00","outcome":"given"}`,
  ] {
    body = `{"event":` + event + `,"at":{"wall":"2027-03-01T08:00:00.000Z","boot":"b","uptime":9}}`
    ledger.apply(decode("{sealed.checksum(body)} {body}\n") else panic("it wasn't read"))
  }

  expect ledger.fate("a", meal("08:00")) == :ended(:given) and ledger.open is none
  expect ledger.grams_on("a", meal("08:00").date) == 10
}

test "a standby follows what the leader records" {
  var standby = Journal("farm")
  standby.follow()
  var leader = leader_with(["a"])
  standby.follow()
  expect standby.tanks() == "a"
  leader.record(entry_for("b"))
  standby.follow()
  expect standby.tanks() == "ab"
}

test "a last line that's torn at any byte, or has a hole, is cut off by the next leader" {
  _ = leader_with(["a"])
  var line = encode(entry_for("b"))
  position = each(1..line.size)
  if each(true, false) { line.truncate(position) } else { line[position] = 0 }
  Fs.files["farm/journal"] += line

  var standby = Journal("farm")
  standby.follow()
  expect standby.recover()
  standby.record(entry_for("c"))
  expect standby.tanks() == "ac"
  expect Fs.files["farm/journal"] == encode(entry_for("a")) + encode(entry_for("c"))
}

test "damage before the last line is reported, and nothing is cut" {
  _ = leader_with(["a", "b", "c"])
  size = encode(entry_for("a")).size
  position = size + each(0..size)
  Fs.files["farm/journal"][position] ^= 1
  var next = Journal("farm")
  expect next.recover() fails Fault.damaged(2)
  expect Fs.files["farm/journal"].size == 3 * size
}

test "whichever byte of the last line is spoiled, it's reported and kept, until it's put right" {
  var standby = leader_with(["a", "b"])
  whole = copy Fs.files["farm/journal"]
  position = each(encode(entry_for("a")).size..whole.size - 1)
  byte = each(whole[position] ^ 1, u8(0xff), u8('\n'))
  Fs.files["farm/journal"][position] = byte
  spoiled = copy Fs.files["farm/journal"]

  if each(true, false) { standby = Journal("farm") }
  expect standby.follow() fails Fault.damaged(2)
  expect standby.recover() fails Fault.damaged(2)
  expect Fs.files["farm/journal"] == spoiled

  Fs.files["farm/journal"] = whole
  expect not standby.recover() and standby.tanks() == "ab"
}

test "a last line that has its newline and no zero byte is never cut off" (bytes: List<u8>) {
  count = each(0..=1)
  _ = leader_with(["a"][..count])
  Fs.files["farm/journal"] += concat([bytes.filter(byte => byte != 0), "\n"])
  spoiled = copy Fs.files["farm/journal"]

  var next = Journal("farm")
  expect next.recover() fails Fault.damaged(number) and number == count + 1
  expect Fs.files["farm/journal"] == spoiled
}

const boot_id = "94bca9e7-0000-0000-0000-2c4b77f2317b"

// Records a schedule, and returns the three lines of a feeding that could follow it.
fn feeding_lines(tank: Str, grams: schedule.Grams, uptime: Duration) -> List<List<u8>> {
  now = Stamp { ..at("08:00"), boot: boot_id, uptime }
  plans = schedule.parse("{tank} gap=1h ration={grams} 08:00={grams}")
  var leader = leader_with([])
  leader.record(Entry { event: :scheduled(Schedule { plans }), at: now })

  feeding = Feeding { tank, meal: meal("08:00"), grams, day: meal("08:00").date }
  events: List<Event> = [
    :started(feeding),
    :running(Dispenser { pid: 4_194_304, started: uptime, feeding }),
    feeding.ending(:exited_late(255)),
  ]

  events.map(event => encode(Entry { event, at: now }))
}

test "wherever a run of damage joins a feeding's lines, they don't pass for one torn line" {
  lines = feeding_lines("a", 1, 1s)
  var tail = lines[..each(2, 3)].flat_map(line => copy line)

  // With no beginning to go by, it could be a long schedule that's half written.
  legible = tail.find_bytes(`,"tank"`) else panic("it names its tank")
  from = lines[0].size - 1 - 10 * each(0..(lines[0].size - legible) / 10)
  to = tail.size - 40 * each(0..(tail.size - lines[0].size) / 40)
  byte = each(u8(0), u8(0xff))
  for position in from..to { tail[position] = byte }
  Fs.files["farm/journal"] += tail

  var next = Journal("farm")
  expect next.recover() fails Fault.damaged(2)
}

test "however long a feeding's line is, it's cut off if it's torn" {
  lines = feeding_lines("a".repeat(each(1, 500)), 1_000_000_000, 24h * 36_500)
  var line = copy lines[each(0..3)]
  line[line.size - 1] = 0
  Fs.files["farm/journal"] += line

  var next = Journal("farm")
  expect next.recover()
}

test "a damaged line that's put right is read, and the next one is named" {
  _ = leader_with(["a", "b", "c"])
  size = encode(entry_for("a")).size
  for at in [0, size] { Fs.files["farm/journal"][at] ^= 1 }
  var standby = Journal("farm")
  for line_number in [1, 2] {
    expect standby.follow() fails Fault.damaged(number) and number == line_number
    Fs.files["farm/journal"][(line_number - 1) * size] ^= 1
  }

  expect not standby.recover() and standby.tanks() == "abc"
}

test "a standby forgets an entry that the leader took back" {
  _ = leader_with(["a", "b"])
  var standby = Journal("farm")
  standby.follow()
  Fs.files["farm/journal"] = encode(entry_for("a")) + encode(entry_for("c"))
  standby.follow()
  expect standby.tanks() == "ac"
}

test "a standby that forgets an entry still knows the orders" {
  var standby = leader_with(["a", "b"])
  order_files.save("farm", fast("a", "08:00", "09:00"))
  standby.follow_orders(:routine)
  Fs.files["farm/journal"] = encode(entry_for("a"))
  standby.follow()
  standby.follow_orders(:routine)
  expect standby.tanks() == "a" and standby.ledger.orders.fasts_of("a").size == 1
}

test "a journal that's emptied or removed isn't used" {
  var leader = leader_with(["a", "b"])
  if each(true, false) { io.remove("farm/journal") } else { io.save("farm/journal", "") }
  expect leader.follow() fails Fault.lost_entries
  expect leader.recover() fails Fault.lost_entries
}

test "an older copy of the journal isn't used, until the entries are back" {
  var leader = leader_with(["a", "b", "c"])
  whole = copy Fs.files["farm/journal"]
  Fs.files["farm/journal"] = encode(entry_for("a"))
  expect leader.recover() fails Fault.lost_entries
  Fs.files["farm/journal"] = whole
  expect not leader.recover() and leader.tanks() == "abc"
}

test "whichever lines are damaged, a follower knows the others, and notices if they're lost" {
  lines = ["a", "b", "c", "d", "e"].map(tank => encode(entry_for(tank)))
  is_damaged = List.filled_by(lines.size, at => at < lines.size - 1 and each(false, true))
  io.make_folders("farm")
  Fs.files["farm/journal"] = []

  // It may follow each line as it's added, or find them all there.
  var standby = Journal("farm"), whole = List<List<u8>>()
  is_early = each(false, true)
  for at, line in lines {
    Fs.files["farm/journal"] += if is_damaged[at] { line.replace("event", "evenu") } else { line }
    if not is_damaged[at] { whole.push(line) }
    if is_early {
      standby.follow() catch Fault(_) {}
    }
  }

  if is_damaged.find(true) is some(first) {
    expect standby.recover() fails Fault.damaged(number) and number == first + 1
  } else {
    standby.follow()
  }

  expect standby.tanks()
    == ["a", "b", "c"].filter(tank => whole.has(encode(entry_for(tank)))).join("")

  // The damaged lines are deleted, from a copy that may be out of date.
  kept = each(0..=whole.size)
  Fs.files["farm/journal"] = whole[..kept].flat_map(line => copy line)
  if kept >= whole.size - 1 {
    expect not standby.recover()
  } else {
    expect standby.recover() fails Fault.lost_entries
  }
}

test "a writer whose last entry has been replaced can't add to the journal" {
  var stale = leader_with(["a"])
  Fs.files["farm/journal"] = encode(entry_for("b"))
  expect stale.record(entry_for("c")) fails io.Error { reason: :changed, .. }
}

test "a writer that's behind the journal can't add to it" {
  var stale = leader_with(["a"])
  _ = leader_with(["b"])
  expect stale.record(entry_for("c")) fails io.Error { reason: :changed, .. }
}

test "what was recorded outlasts a power cut" {
  _ = leader_with(["a", "b"])
  Disk.restart(each(0..10))
  expect leader_with([]).tanks() == "ab"
}
