// Keeps a Ledger up to date with the two things on the disk that it's made from: the journal's
// entries and the technician's orders. They're followed together since an entry is decided from the
// orders, and mustn't reach the disk before they do.
//
// The journal is a text file with a line for each entry: a checksum, a space and some JSON. Each
// line is flushed before the next is written, so a crash can only tear the last one.
import io
import json
import ./entries { Entry }
import ./ledger { Ledger }
import ./order_files { Look, OrderFiles }
import ./rules
import ./sealed

pub type Fault = damaged(line_number: Int) | lost_entries

pub Fault is Shown {
  fn text(self) -> LogLine {
    match self {
      :damaged(line_number) => "line {line_number} of the journal is damaged"
      :lost_entries => "the journal has lost entries that it had before"
    }
  }
}

// A line that has been read. It's kept to tell whether it's still there.
data Line { end: Size = 0, bytes: List<u8> = [] }

fn Line.is_in(self, file: io.File) -> Bool {
  file.read_exact(@end - @bytes.size, @bytes.size) == @bytes
}

data Damage { line: Line, line_number: Int }

pub type Journal {
  pub readonly ledger: Ledger = Ledger.new(),
  order_files: OrderFiles,  // which `ledger.orders` adds up
  path: Path,
  last: Line = Line {},
  first_damage: Damage? = none,
  count: Int = 0,  // of whole entries
  highest_count: Int = 0,
}

const chunk_bytes = 1 << 20
const lock_wait = 5s
const entry_start = `{"event":`

// Apart from its tank's name, each of a feeding's lines is shorter than this, and any two are
// longer.
const feeding_line_bytes = 320

pub fn Journal.new(folder: Path) -> Journal {
  Journal { path: "{folder}/journal", order_files: OrderFiles(folder) }
}

// What a command does about a damaged line or order.
pub type OnDamage = stop | read_past

// Reads a farm for a command. A mistyped folder mustn't look like a farm with nothing in it.
pub fn Journal.open(folder: Path, on_damage: OnDamage) -> Journal {
  var farm = Journal(folder)
  if not io.exists(farm.path) { fail io.error(farm.path, :missing) }
  farm.catch_up(on_damage)
  farm
}

// Reads the new entries, and then every order that has been saved.
pub fn Journal.catch_up(edit self, on_damage: OnDamage) {
  claim Journal.follow called

  @follow() catch Fault(fault) {
    if on_damage is :stop { fail fault }
  }

  @follow_orders(:thorough) catch order_files.Damaged(damaged) {
    if on_damage is :stop { fail damaged }
  }
}

// Reads the entries that have been added since the last call. A torn last line is left alone, since
// the leader may still be writing it.
pub fn Journal.follow(edit self) {
  file = io.open(@path) catch io.Error { reason: :missing, .. } {
    @forget()
    return @check_nothing_lost()
  }

  @read_on(file)
}

// Brings the ledger up to date with the technician's orders. If one is damaged, this fails, though
// the ledger has the others.
pub fn Journal.follow_orders(edit self, look: Look) {
  if @order_files.update(look) { @ledger.set_orders(@order_files.total()) }
  @check_orders()
}

// Fails if an order was damaged when they were last read.
pub fn Journal.check_orders(self) { @order_files.check_undamaged() }

// Makes sure that the orders which have been read would outlast a power cut.
pub fn Journal.sync_orders(edit self) { @order_files.sync() }

pub fn Journal.has_skipped_a_line(self) -> Bool { @first_damage is not none }

// A new leader calls this first. It reads to the end and cuts off a torn last line, and returns
// whether there was one. Nothing was done on the strength of that line, as its flush never ended.
pub fn Journal.recover(edit self) -> Bool {
  // The last leader may have died before it flushed what has just been read.
  claim if succeeds { io.Appender.sync returned _ }

  var log = io.open_appender(@path, wait: lock_wait)
  @read_on(log.file)
  is_torn = log.size > @last.end
  log.cut_to(@last.end)
  log.sync()
  is_torn
}

// The entry is on the disk when this returns.
pub fn Journal.record(edit self, entry: Entry) {
  proved require if entry.event is :started(feeding) { rules.is_safe(feeding, @ledger, entry.at) }

  // The ledger takes any other entry during a feeding to mean that a line has been deleted.
  proved require if @ledger.open is some(open) { entry.event.continues(open.feeding) }
  claim if succeeds and entry.event is :started(feeding) {
    @ledger.is_settled(feeding.tank, feeding.meal)
  }

  claim if succeeds { @ledger.reflects(entry.event) } else { identical(@ledger, old @ledger) }
  claim if succeeds { io.Appender.sync returned _ }
  claim before io.Appender.sync(_) {
    last io.Appender.add(_, added) returned _ and added == encode(entry)
  }

  // The entry was decided from this ledger, so it only belongs after all that made it.
  @sync_orders()
  var log = io.open_appender(@path, wait: lock_wait)
  if log.size != @last.end or not @last.is_in(log.file) { fail log.file.error(:changed) }

  line = encode(entry)
  log.add(line)
  log.sync()
  @accept(entry, line)
}

fn Journal.read_on(edit self, file: io.File) {
  // The leader removes an entry whose flush failed, and a follower may have read it by then.
  if not @last.is_in(file) { @forget() }
  if @first_damage is some(damage) and not damage.line.is_in(file) { @forget() }

  size = file.size()
  var unread = List<u8>()
  while @last.end + unread.size < size {
    at = @last.end + unread.size
    unread.append(file.read_exact(at, min(size - at, chunk_bytes)) else break)
    var used = 0
    while unread[used..].find('\n') is some(length) {
      line = unread[used..=used + length]
      match decode(line) {
        some(entry) => @accept(entry, line)
        // A torn line only has its newline if a power cut left a hole in it, which reads as zeros.
        none if @last.end + line.size == size and line.has(0) => break
        none => @pass_over(line)
      }

      used += line.size
    }

    unread.remove_range(0, used)
  }

  if @first_damage is some(damage) { fail Fault.damaged(damage.line_number) }
  if has_two_entries(unread) or @is_too_long_to_be_torn(unread) { fail Fault.damaged(@count + 1) }
  @check_nothing_lost()
}

// Damage to a newline joins two lines, which mustn't pass for one torn line.
fn has_two_entries(tail: [u8]) -> Bool {
  (_, rest) = tail.cut_bytes(entry_start)
  rest?.contains(entry_start) else false
}

// Damage may have wiped out all but the beginning of the first line.
fn Journal.is_too_long_to_be_torn(self, tail: [u8]) -> Bool {
  ["started", "running", "ended", "withdrawn"].any(kind => tail.contains("\"type\":\"{kind}\""))
    and tail.size > feeding_line_bytes + (@ledger.plans.map(plan => plan.tank.size).max() else 0)
}

fn Journal.accept(edit self, entry: Entry, line: [u8]) {
  @ledger.apply(entry)
  @advance(line)
  @count += 1
  @highest_count = max(@highest_count, @count)
}

// A leader that read this line while it was whole goes on feeding. So a follower has to read on
// too, or it wouldn't notice if those feedings were lost when the journal is mended.
fn Journal.pass_over(edit self, line: [u8]) {
  @advance(line)
  if @first_damage is none {
    @first_damage = Damage { line: @last, line_number: @count + 1 }
  }
}

fn Journal.advance(edit self, line: [u8]) {
  @last = Line { end: @last.end + line.size, bytes: copy line }
}

fn Journal.forget(edit self) {
  ordered = @ledger.orders
  self = Journal { path: @path, order_files: @order_files, highest_count: @highest_count }
  @ledger.set_orders(ordered)
}

// A failed flush takes back one entry. If more are gone, someone has emptied the journal or
// restored an old copy, and it no longer says who has been fed.
fn Journal.check_nothing_lost(self) {
  if @count < @highest_count - 1 { fail Fault.lost_entries }
}

fn encode(entry: Entry) -> List<u8> { sealed.line(json.encode(entry)) }
fn decode(line: [u8]) -> Entry? { json.try_decode<Entry>(try sealed.body(line)) }
