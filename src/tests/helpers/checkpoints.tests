// Helpers that make the journal write a checkpoint.
import server/scenarios { count_files_containing }
import ../../storage/journal { checkpoint_bytes }
import ./commands { succeeds }

// A checkpoint is due once the log has grown by `checkpoint_bytes`, or by the size of the last
// checkpoint if that's more. So it's due after two records that hold this name, but not after one.
pub const long_name: Text = "x".repeat(checkpoint_bytes * 5 / 8)

// One record that holds this name makes a checkpoint due, if the last one was small.
pub const longer_name: Text = "x".repeat(checkpoint_bytes + 1024)

// The first of these makes one due even after a checkpoint that failed, or that held one of the
// names above. The second does so after a checkpoint that held the first.
pub const longest_names: List<Text> = [
  "A".repeat(3 * checkpoint_bytes),
  "B".repeat(4 * checkpoint_bytes),
]

// Has the journal make a checkpoint, and leaves the layouts as they were.
pub fn force_checkpoint() {
  succeeds("create spare {long_name} --banks 1")
  succeeds("delete spare {long_name}")
  expect count_files_containing(long_name) == 0
}

// Returns a command that will make a checkpoint, after this many earlier ones.
pub fn next_checkpoint(earlier: Int) -> Text {
  succeeds("copy M1 radio M2")
  for _ in 0..earlier { force_checkpoint() }
  succeeds("move M2 radio 1:2 2:2")  // Only the live file has this.
  succeeds("create spare {long_name} --banks 1")
  "delete spare {long_name}"
}
