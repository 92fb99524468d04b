// Each order has a file of its own, which appears whole, by a rename. So nobody takes a lock, and a
// command that's suspended or killed holds nothing up and leaves nothing half written.
import io
import json
import ./orders { Order, Orders }
import ./sealed

const suffix = ".order"

pub data Damaged { name: Text }

pub Damaged is Shown {
  fn text(self) -> LogLine { "the file orders/{@name} is damaged" }
}

pub fn name_of(order: Order) -> Text { order.id + suffix }

// The order is on the disk when this returns.
pub fn save(farm: Path, order: Order) {
  claim if succeeds { io.save(_, _, true) returned _ }

  io.make_folders("{farm}/orders")
  path: Path = "{farm}/orders/{name_of(order)}"
  line = sealed.line(json.encode(order))
  {
    // This times out if the command is suspended, when a leader may have acted on the order.
    io.save(path, line) catch io.Error { reason: :busy, .. } { io.save(path, line) }
  } catch e {
    // It may have been renamed already, and mustn't count twice if the command is run again.
    io.remove(path) catch _ {}
    fail e
  }
}

// A routine look may miss a change for a moment. A thorough one finds every order that was saved.
pub type Look = routine | thorough

// With many orders, a folder that seems unchanged is listed less often.
const rest_per_file = 2ms

// `order` is none if the file is damaged.
data File { stat: io.Stat, order: Order? }

pub type OrderFiles {
  folder: Path,
  files: Map<Text, File> = Map(),
  folder_as_listed: io.Stat? = none,
  listed_at: MonotonicTime? = none,
  first_damaged: Text? = none,
  is_synced: Bool = true,
}

pub fn OrderFiles.new(farm: Path) -> OrderFiles { OrderFiles { folder: "{farm}/orders" } }

// Reads the files that are new or have changed, and returns whether the orders may have.
pub fn OrderFiles.update(edit self, look: Look) -> Bool {
  // A call on the disk times out if the process is suspended during it.
  @update_once(look) catch io.Error { reason: :busy, .. } { @update_once(look) }
}

fn OrderFiles.update_once(edit self, look: Look) -> Bool {
  (folder, now) = (io.stat(@folder), Clock.monotonic())
  is_resting = @listed_at is some(then) and now - then < rest_per_file * @files.size
  if look is :routine and is_resting and folder == @folder_as_listed { return false }

  var listed = if folder is none { List<io.Entry>() } else { io.list(@folder) }
  listed.retain(entry => entry.name.ends_with(suffix) and not entry.name.starts_with("."))
  has_changed = listed.size != @files.size or not listed.all(entry => @is_known(entry))
  if has_changed { @read(listed) }

  // Another change within a tick of the disk's clock doesn't show, so it takes two looks to rest.
  @listed_at = if folder == @folder_as_listed { now } else { none }
  @folder_as_listed = folder
  has_changed
}

// A damaged file is always read again, since a mend may keep its size and its time.
fn OrderFiles.is_known(self, entry: io.Entry) -> Bool {
  @files.get(entry.name) is some(file) and file.stat == entry.stat and file.order is not none
}

fn OrderFiles.read(edit self, listed: [io.Entry]) {
  var files = Map<Text, File>(), first_damaged: Text? = none
  for entry in listed {
    if @is_known(entry) {
      files[entry.name] = @files[entry.name]
      continue
    }

    line = io.read("{@folder}/{entry.name}") catch io.Error { reason: :missing, .. } { continue }
    order = decode(line)
    if order is none and first_damaged is none { first_damaged = entry.name }
    files[entry.name] = File { stat: entry.stat, order }
  }

  (@files, @first_damaged, @is_synced) = (files, first_damaged, false)
}

fn decode(line: [u8]) -> Order? { json.try_decode<Order>(try sealed.body(line)) }

// What the readable files add up to. An order counts once, even if its file has been copied.
pub fn OrderFiles.total(self) -> Orders {
  readable = @files.filter_map((_, file) => copy file.order)
  Orders.of(Map.of(readable, order => (order.id, order)).values())
}

pub fn OrderFiles.check_undamaged(self) {
  if @first_damaged is some(name) { fail Damaged { name } }
}

// A command may have been killed after its rename, and before it flushed the folder.
pub fn OrderFiles.sync(edit self) {
  if not @is_synced { io.sync(@folder) }
  @is_synced = true
}
