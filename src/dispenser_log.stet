// Where a dispenser's output goes. The file is opened here and handed to the dispenser, so nothing
// that has its name, or takes it later, can keep that from starting or hold it up.
import error
import exec
import file_details
import io
import net
import tasks
import unix

const name = "dispenser.log"

// How long to wait for a program that has a lease on the file, as a file server may.
const lease_wait = 500ms

// Returns none if the output has to be discarded.
pub fn open(folder: Path) -> net.Conn? {
  tasks.limit_waits(lease_wait, () => open_ordinary_file(folder)) catch e {
    Log.line("the dispenser's output is discarded: {e}")
    return none
  }
}

fn open_ordinary_file(folder: Path) -> net.Conn {
  // Below an open folder, no link is followed and only an ordinary file is opened.
  farm = io.Folder.open_to_edit(folder)
  file = match FileControl.open_append(farm.handle.below(name), 0o600) {
    :ok(opened) => io.File.of(opened, farm.name_of(name))
    :failed(:denied) if farm.stat(name)?.kind == :link => fail farm.error(name, :link)
    :failed(reason) => fail farm.error(name, reason)
  }

  if has_another_name(file, farm) {
    fail error.other("{name} is also another of the farm's files")
  }

  match Exec.from_file_at_end(file.handle) {
    :ok(stream) => stream
    :failed(reason) => fail file.error(reason)
  }
}

// Output that went through a hard link to the journal or an order would stop the farm.
fn has_another_name(file: io.File, farm: io.Folder) -> Bool {
  if file_details.metadata_of(file).links == 1 { return false }
  log = file.stat()
  farm.walk(enter: below => below == "orders").count(entry => entry.stat.is_same_file(log)) > 1
}
