// A folder that one command has to itself. The lock only keeps other commands out, so someone who
// restores a backup may still move the folder away and put another at its path.
pub module

import io

// The folder is locked until this is dropped.
pub type HeldFolder {
  lock: io.Lock,
  pub readonly path: Path,        // may come to lead to another folder, or to none
  pub readonly files: io.Folder,  // stays with this folder, wherever it's moved to
}

// The folder was moved away or replaced as its journal was being opened. No change was made.
pub data Replaced {}

// Locks the folder. If another has taken its place during the wait, that's the one to use.
pub fn HeldFolder.wait_for(path: Path) -> HeldFolder {
  loop {
    files = io.Folder.open_to_edit(path)
    folder = HeldFolder { lock: files.lock(), path, files }
    if folder.is_in_place() { return folder }
  }
}

// The path is looked at last, so that the answer is as fresh as it can be.
fn HeldFolder.is_in_place(self) -> Bool {
  @files.stat() is some(own) and io.stat(@path) is some(there) and there.is_same_file(own)
}

pub fn HeldFolder.check_in_place(self) {
  if not @is_in_place() { fail Replaced {} }
}

// Runs a step that goes by the folder's path. Files that were read from two different folders can
// look damaged, so if it fails after the folder has been replaced, that's reported in its stead.
pub fn HeldFolder.blaming_replacement<T: Owned, E>(self, step: fn() -> T fails E) -> T {
  step() catch e {
    @check_in_place()
    fail e
  }
}
