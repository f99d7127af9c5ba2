// The sample journals in old_journals/, each in a folder that's named after the commit of its
// build.
import server/scenarios { run_command }
import ./disk { restore }

const old_journals = embed "../../../old_journals/"

// The first build saved no last_change, and took look-alike names.
pub const first_build = "27e0c95"

// Returns a file of old_journals/, as text.
fn sample_text(path: Str) -> Text {
  (_, contents) = old_journals.first_where(((name, _)) => name == path) else panic("no {path}")
  contents.utf8_lossy()
}

// Puts the journal in this folder of old_journals/ in the place of whatever data has.
pub fn write_sample(folder: Str) {
  var files = Map<Text, List<u8>>()
  for (path, contents) in old_journals {
    if path.strip_prefix("{folder}/") is some(name) { files["data/{name}"] = copy contents }
  }

  expect files.has("data/layouts.0") and files.has("data/layouts.1")
  restore(files)
}

// What old_journals/write.sh had each of these builds write. Where the later ones have M3 and
// video, the first has names that look like M1 and radio.
pub table Build | folder: Str | has_receipt: Bool | machine: Str | product: Str {
  first         | first_build | false             | "m1"         | "Radio"
  with_receipts | "42ee1f5"   | true              | "M3"         | "video"
  with_loads    | "b6b3fa6"   | true              | "M3"         | "video"
  with_swaps    | "1ef4d4e"   | true              | "M3"         | "video"
}

// Expects the list and the sheets to be what that build printed.
pub fn prints_as(build: Build) {
  var printed = run_command("list").stdout
  for layout in [
    "M1 radio",
    "M2 radio",
    "M1 {build.product}",
    "M2 {build.product}",
    "{build.machine} {build.product}",
    "7 x",
    "'Linie Süd 2' '基板 A'",
  ] {
    printed += run_command("sheet {layout}").stdout
  }

  expect printed == sample_text("{build.folder}/printed.txt")
}
