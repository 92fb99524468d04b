import system { FakeDisk }
import tasks
import ./examples { fast }

with Fs, Disk, FileInfo, FileControl = FakeDisk.new()

// Returns the file's path.
fn save_fast(from: Str) -> Text {
  order = Order { ..fast("a", from, "23:00"), id: from.replace(":", "") }
  save("farm", order)
  "farm/orders/{name_of(order)}"
}

fn OrderFiles.count_fasts(edit self, look: Look = :thorough) -> Int {
  _ = @update(look)
  @total().fasts_of("a").size
}

test "a reader follows the orders that are saved and deleted" {
  var reader = OrderFiles("farm")
  expect reader.count_fasts() == 0
  (first, _) = (save_fast("08:00"), save_fast("09:00"))
  expect reader.count_fasts() == 2 and not reader.update(:thorough)
  _ = Fs.files.swap_remove(first)
  expect reader.count_fasts() == 1
}

test "an order outlasts a power cut" {
  _ = save_fast("08:00")
  Disk.restart(each(0..10))
  var reader = OrderFiles("farm")
  expect reader.count_fasts() == 1
}

test "a file that's spoiled or cut at any byte is named, until it's put right" {
  (path, _) = (save_fast("08:00"), save_fast("09:00"))
  whole = copy Fs.files[path]
  position = each(0..whole.size)
  if each(true, false) { Fs.files[path].truncate(position) } else { Fs.files[path][position] ^= 1 }

  var reader = OrderFiles("farm")
  expect reader.count_fasts() == 1
  expect reader.check_undamaged() fails Damaged { name: "0800.order" }
  Fs.files[path] = whole
  expect reader.count_fasts() == 2
  reader.check_undamaged()
}

test "a routine look soon notices that a file which was read has been emptied" {
  path = save_fast("08:00")
  var reader = OrderFiles("farm")
  expect reader.count_fasts(:routine) == 1
  Fs.files[path] = []
  _ = tasks.sleep(rest_per_file)
  expect reader.count_fasts(:routine) == 0
  expect reader.check_undamaged() fails Damaged { .. }
}

test "a copy, an editor's backup and an unfinished save add no order and no damage" {
  path = save_fast("08:00")
  Fs.files["farm/orders/copy.order"] = Fs.files[path]
  for name in ["0800.order~", ".0900.order"] { Fs.files["farm/orders/{name}"] = [] }
  var reader = OrderFiles("farm")
  expect reader.count_fasts() == 1
  reader.check_undamaged()
}

test "a routine look finds an order that came in the same tick as the folder's last change" {
  (first, last) = (save_fast("08:00"), save_fast("09:00"))
  line = Fs.files.swap_remove(last) else panic("it was saved")
  for number in 0..500 { Fs.files["farm/orders/{number}.order"] = Fs.files[first] }
  var reader = OrderFiles("farm")
  expect reader.count_fasts() == 1
  _ = (tasks.sleep(1m), save_fast("10:00"))
  folder = io.stat("farm/orders")
  expect reader.count_fasts(:routine) == 2

  Fs.files[last] = line
  expect io.stat("farm/orders") == folder and reader.count_fasts(:routine) == 3
}
