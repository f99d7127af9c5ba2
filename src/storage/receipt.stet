// The log takes a lost end for a write that a crash cut short. So a file beside it, the receipt,
// says how far the finished changes go. A record is synced before the receipt names it, and the
// receipt is replaced whole, so a crash can leave it behind the log but never ahead.
pub module

import bytes { Bytes }
import io
import xxh
import ./held_folder { HeldFolder }

// This sorts before the log's files, so that a copy which goes by name takes it first.
pub const file_name = "last_change"

// Stands for all of a journal's records up to some point. A count would also fit another journal.
pub data Stamp { digest: u64 }

pub Stamp is Bytes { is_saved = true }

// The stamp of no records.
pub const blank: Stamp = Stamp { digest: 0 }

// A checkpoint ends with a record that is the stamp of those that it replaced.
pub fn is_stamp(record: [u8]) -> Bool { bytes.try_decode<Stamp>(record) is not none }

pub fn Stamp.after(self, record: [u8]) -> Stamp {
  bytes.try_decode<Stamp>(record) else Stamp { digest: xxh.xxh64(record, @digest) }
}

// The receipt is there, but doesn't hold a stamp.
pub data Unreadable {}

// Returns none if there's no receipt, as in a journal that only earlier builds have changed. This
// goes by the path, as the log that it's compared with does, and so it follows a link.
pub fn load(folder: HeldFolder) -> Stamp? {
  saved = io.read("{folder.path}/{file_name}") catch io.Error { reason: :missing, .. } {
    return none
  }

  bytes.try_decode<Stamp>(saved) else fail Unreadable {}
}

// This doesn't go by the path, which by now may lead to a backup that the stamp wouldn't fit. Like
// the log's files, a receipt starts out private, and then keeps its owner and its mode.
pub fn save(folder: HeldFolder, stamp: Stamp) {
  folder.files.save(file_name, bytes.encode(stamp), mode: 0o600)
}
