// feeders: keeps the feeder bank layouts of placement machines.
import io
import command/run
import server/wal
import storage/receipt

// Files are only written by way of the log and its receipt, which is what the claims on saving are
// about.
claim never uses files except [
  files.read,
  io.make_folders,
  io.lock,
  wal.open_blocking,
  wal.BlockingLog.append,
  wal.BlockingLog.checkpoint_if_due,
  receipt.save,
]

fn main() -> u8 { run.from_command_line() }
