// The log takes a lost end for a write that a crash cut short. So a file beside it, the receipt,
// says how far the finished changes go. A record is synced before the receipt names it, and the
// receipt is replaced whole, so a crash can leave it behind the log but never ahead.
pub module

import bytes { Bytes }
import io
import xxh

// This sorts before the log's files, so that a copy which goes by name takes it first.
pub const file_name = "last_change"

// Stands for all of a journal's records up to some point. A count would also fit another journal.
pub data Stamp { digest: u64 }

pub Stamp is Bytes { is_saved = true }

// The stamp of no records.
pub const blank: Stamp = Stamp { digest: 0 }

// A checkpoint ends with a record that is the stamp of those that it replaced.
pub fn is_stamp(record: [u8]) -> Bool { bytes.try_decode<Stamp>(record) is not none }

pub fn Stamp.after(self, record: [u8]) -> Stamp {
  bytes.try_decode<Stamp>(record) else Stamp { digest: xxh.xxh64(record, @digest) }
}

// The receipt is there, but doesn't hold a stamp.
pub data Unreadable {}

// Returns none if there's no receipt, as in a journal that only earlier builds have changed.
pub fn load(folder: Path) -> Stamp? {
  saved = io.read("{folder}/{file_name}") catch io.Error { reason: :missing, .. } { return none }
  bytes.try_decode<Stamp>(saved) else fail Unreadable {}
}

// This takes an open folder, since by now its path may lead to a backup, which the stamp wouldn't
// fit. Like the log's files, a receipt starts out private, and then keeps its owner and its mode.
pub fn save(folder: io.Folder, stamp: Stamp) {
  folder.save(file_name, bytes.encode(stamp), mode: 0o600)
}
