// Helpers that make the journal write a checkpoint.
import server/scenarios { count_files_containing }
import ./commands { succeeds }

// A checkpoint is due after two records that hold this name, but not after one.
pub const long_name: Text = "x".repeat(10 * 1024)

// Has the journal make a checkpoint, and leaves the layouts as they were.
pub fn force_checkpoint() {
  succeeds("create spare {long_name} --banks 1")
  succeeds("delete spare {long_name}")
  expect count_files_containing(long_name) == 0
}

// Returns a command that will make a checkpoint, after this many earlier ones.
pub fn next_checkpoint(earlier: Int) -> Text {
  succeeds("copy M1 radio M2")
  for _ in 0..earlier { force_checkpoint() }
  succeeds("move M2 radio 1:2 2:2")  // Only the live file has this.
  succeeds("create spare {long_name} --banks 1")
  "delete spare {long_name}"
}
