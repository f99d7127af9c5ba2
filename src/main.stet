// feeders: keeps the feeder bank layouts of placement machines.
import io
import command/run
import server/wal

// Files are only written by way of the log, which is what the claims on saving are about.
claim never uses files except [
  files.read,
  io.make_folders,
  io.lock,
  wal.open_blocking,
  wal.BlockingLog.append,
  wal.BlockingLog.checkpoint_if_due,
]

fn main() -> u8 { run.from_command_line() }
