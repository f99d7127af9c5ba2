// Helpers that look at the simulated disk, alter its files and make it fail.
import server/scenarios {
  CommandResult, main_host, read_file_bytes, remove_file, run_command, write_file,
}

pub type Files = Map<Text, List<u8>>

pub fn files_in(folder: Str) -> Files {
  var files = main_host().edit_disk(disk => copy disk.files)
  files.retain((path, _) => path.starts_with("{folder}/"))
  files
}

pub fn file_bytes(path: Str) -> List<u8> { read_file_bytes(path) else panic("{path} is missing") }

pub fn restore(backup: Files) {
  for path, _ in files_in("data") { remove_file(path) }
  for path, contents in backup { write_file(path, contents) }
}

// The log takes turns between two files. Each checkpoint goes to the other one, and empties this.
pub fn live_file() -> Text {
  if file_bytes("data/layouts.0").size > file_bytes("data/layouts.1").size {
    "data/layouts.0"
  } else {
    "data/layouts.1"
  }
}

// Runs a command on a disk that stops taking writes after this many, until the command has ended.
pub fn run_on_dying_disk(arguments: Str, working_calls: Int) -> CommandResult {
  main_host().edit_disk(disk => { disk.failing_changes = [working_calls] + List.filled(99, 0) })
  outcome = run_command(arguments)
  main_host().edit_disk(disk => disk.failing_changes.clear())
  outcome
}

pub fn set_free_bytes(count: Int) {
  main_host().edit_disk(disk => { disk.free_bytes = count })
}
