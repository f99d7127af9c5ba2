// feeders: keeps the feeder bank layouts of placement machines.
import command/run

fn main() -> u8 { run.from_command_line() }
