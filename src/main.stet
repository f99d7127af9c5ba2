// feeders: keeps the feeder bank layouts of placement machines.
import io
import command/run
import server/wal
import storage/receipt

// Files are only written by way of the log and its receipt, which is what the claims on saving are
// about.
claim never uses files except [
  files.read,
  io.make_folders,
  io.Folder.open_to_edit,
  io.Folder.lock,
  wal.open_blocking,
  wal.BlockingLog.append,
  wal.BlockingLog.checkpoint_if_due,
  receipt.save,
  io.Folder.remove,
]

// Nothing is removed but an empty file, which the log has made in a journal that it then refused.
claim before io.Folder.remove(_, name) {
  wal.open_blocking failed _ and any io.Folder.stat(_, looked_at) returned found {
    looked_at == name and found is some(file) and file.size == 0
  }
}

fn main() -> u8 { run.from_command_line() }
