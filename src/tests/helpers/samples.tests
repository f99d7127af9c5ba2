// The sample journals in old_journals/, each in a folder that's named after the commit of its
// build.
import ./disk { restore }

const old_journals = embed "../../../old_journals/"

// The first build saved no last_change, and took look-alike names.
pub const first_build = "27e0c95"

// Returns a file of old_journals/, as text.
pub fn sample_text(path: Str) -> Text {
  (_, contents) = old_journals.first_where(((name, _)) => name == path) else panic("no {path}")
  contents.utf8_lossy()
}

// Puts the journal in this folder of old_journals/ in the place of whatever data has.
pub fn write_sample(folder: Str) {
  var files = Map<Text, List<u8>>()
  for (path, contents) in old_journals {
    if path.strip_prefix("{folder}/") is some(name) { files["data/{name}"] = copy contents }
  }

  expect files.has("data/layouts.0") and files.has("data/layouts.1")
  restore(files)
}
