// The file that a load is given.
pub module

import io

// Returns all of a file, or of standard input if there's no path.
pub fn read(path: Path?) -> List<u8> { io.reader_or_stdin(path).read_all() }
