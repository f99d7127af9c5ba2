// These tests run the real main on a simulated machine.
import server/scenarios {
  CommandResult, check_all_or_nothing, power_loss, read_file_bytes, remove_file, run_command,
  write_file,
}
import ./tests/helpers/checkpoints { force_checkpoint }
import ./tests/helpers/commands {
  Write, finds_damage, header, other_reads, radio_sheet, reads, starts_journal, succeeds,
  with_radio,
}
import ./tests/helpers/disk { Files, file_bytes, files_in, live_file, restore, run_on_dying_disk }
import ./tests/helpers/samples { first_build, sample_text, write_sample }

// Runs a test's commands on a simulated machine that has no journal yet.
pub fn on_new_machine(scene: fn()) { scenarios.run(main, autostart: false, scene) }

test "a damaged or missing journal file is reported, and isn't taken for an empty one"
    with scenarios {
  with_radio(() => {
    saved = read_file_bytes("data/layouts.0") else panic("the journal has been written")
    if each(false, true) {
      remove_file("data/layouts.0")
    } else {
      write_file("data/layouts.0", saved.replace("R1", "R7"))
    }

    finds_damage(each("list", "sheet M1 radio", "create M2 radio --banks 4"))
  })
}

test "a file that's lost after a checkpoint is reported too" with scenarios {
  with_radio(() => {
    for _ in 0..each(1, 2) { force_checkpoint() }
    remove_file(live_file())
    finds_damage(each("list", "create M2 radio --banks 4"))
  })
}

// A checkpoint has a record for each layout, so a part of one could pass for a smaller floor.
test "a checkpoint that's cut short or altered at any byte is reported" with scenarios {
  with_radio(() => {
    succeeds("copy M1 radio M2")
    force_checkpoint()
    path = live_file()
    saved = file_bytes(path)
    for at, byte in saved {
      write_file(path, saved[..at])
      finds_damage("list")
      write_file(path, concat([saved[..at], [byte ^ 1], saved[at + 1..]]))
      finds_damage("list")
    }

    write_file(path, saved)
    expect run_command("sheet M1 radio").stdout == radio_sheet
  })
}

test "a journal that has lost its end doesn't print a sheet" with scenarios {
  run_as_written()
  on_new_machine(() => {
    starts_journal("create M1 radio --banks 30,30,30,30")
    for at in 0..95 {
      succeeds("assign M1 radio {at / 30 + 1}:{at % 30 + 1} RC0402-{at.zero_pad(4)}")
    }

    write_file("data/layouts.0", file_bytes("data/layouts.0")[..4096])
    finds_damage("list")
    finds_damage("sheet M1 radio")
  })
}

// Expects a command to answer as it did before some damage, or else to refuse and touch nothing.
fn answers_or_refuses(arguments: Str, answer: CommandResult) {
  found = files_in("data")
  outcome = run_command(arguments)
  expect not outcome.stderr.contains("stet doc")
  if outcome.exit_code == 3 {
    expect outcome.stdout == "" and outcome.stderr.contains("finished changes are missing")
    expect files_in("data") == found
  } else {
    expect outcome.exit_code == answer.exit_code and outcome.stdout == answer.stdout
  }
}

// Tries a command with each of the journal's files in turn replaced by each of its damaged forms.
fn survives_damage(arguments: Str, damaged_forms: fn([u8]) -> List<List<u8>>) {
  backup = files_in("data")
  answer = run_command(arguments)
  for path, contents in backup {
    restore(backup)
    remove_file(path)
    answers_or_refuses(arguments, answer)
    for damaged in damaged_forms(contents) {
      restore(backup)
      write_file(path, damaged)
      answers_or_refuses(arguments, answer)
    }
  }

  restore(backup)
  expect run_command(arguments) == answer and answer.exit_code != 3
}

type Harm = cut_short | zeroed_to_the_end | filled_to_the_end | one_bit_flipped

// The file with this harm done at each byte, as far as the zeros that pad it.
fn Harm.at_each_byte(self, file: [u8]) -> List<List<u8>> {
  List.filled_by((file.find_last_where(byte => byte != 0) else -1) + 1, at => match self {
    :cut_short => copy file[..at]
    :zeroed_to_the_end => concat([file[..at], List.filled(file.size - at, u8(0))])
    :filled_to_the_end => concat([file[..at], "x".repeat(file.size - at)])
    :one_bit_flipped => concat([file[..at], [file[at] ^ 1], file[at + 1..]])
  })
}

test "with a file harmed at any byte, a journal shows every finished change or is refused"
    with scenarios {
  run_as_written()
  with_radio(() => {
    for _ in 0..each(0, 1, 2) { force_checkpoint() }

    // The last change gives back an earlier sheet, which mustn't vouch for the one between.
    succeeds("assign M1 radio 2:1 U1")
    succeeds("remove M1 radio 2:1")
    harm = each(Harm.all)
    survives_damage("sheet M1 radio", file => harm.at_each_byte(file))
  })
}

test "so it is for every command, with a file overwritten by an older one or another journal's"
    with scenarios {
  run_as_written()
  with_radio(() => {
    // The other journal has more changes, and its last is the same as this one's.
    starts_journal("--data other create M1 radio --banks 4,4", "other")
    for slot in 1..=4 { succeeds("--data other assign M1 radio 1:{slot} X") }
    succeeds("--data other assign M1 radio 2:4 U2")
    var strays = files_in("other").values() + files_in("data").values()

    for _ in 0..each(0, 1, 2) {
      force_checkpoint()
      strays += files_in("data").values()
    }

    succeeds("assign M1 radio 2:4 U2")
    commands = reads + other_reads + Write.all.map(write => "{write.arguments}")
    survives_damage(each(commands), _ => copy strays)
  })
}

test "a change in doubt is protected once a sheet has shown it" with scenarios {
  with_radio(() => {
    older = files_in("data").values()
    _ = run_on_dying_disk("assign M1 radio 2:1 U1", each(0..30))
    if each(false, true) { power_loss() }
    expect run_command("sheet M1 radio").exit_code == 0
    survives_damage("sheet M1 radio", _ => copy older)
  })
}

// What old_journals/write.sh had each of these builds write. Where the later ones have M3 and
// video, the first has names that look like M1 and radio.
table Build     | folder: Str | has_receipt: Bool | machine: Str | product: Str {
  first         | first_build | false             | "m1"         | "Radio"
  with_receipts | "42ee1f5"   | true              | "M3"         | "video"
  with_loads    | "b6b3fa6"   | true              | "M3"         | "video"
  with_swaps    | "1ef4d4e"   | true              | "M3"         | "video"
}

// Expects the list and the sheets to be what that build printed.
fn prints_as(build: Build) {
  var printed = run_command("list").stdout
  for layout in [
    "M1 radio",
    "M2 radio",
    "M1 {build.product}",
    "M2 {build.product}",
    "{build.machine} {build.product}",
    "7 x",
    "'Linie Süd 2' '基板 A'",
  ] {
    printed += run_command("sheet {layout}").stdout
  }

  expect printed == sample_text("{build.folder}/printed.txt")
}

// If a new rule makes this test fail, it would lock a floor out of its layouts or alter them, so
// keep the old rule for saved changes. It also fails if stamps are worked out differently, since
// the receipts would then refuse their records.
test "a journal that an earlier build wrote opens as it was, and takes more changes"
    with scenarios {
  on_new_machine(() => {
    build = each(Build.all)
    write_sample("{build.folder}/{each("changes", "checkpoint")}")
    expect files_in("data").has("data/last_change") == build.has_receipt
    expect run_command("list").stderr == ""
    prints_as(build)

    // This build then checkpoints what the earlier one saved.
    force_checkpoint()
    prints_as(build)
  })
}

test "both of the look-alike names in such a journal can still be used" with scenarios {
  on_new_machine(() => {
    write_sample("{first_build}/{each("changes", "checkpoint")}")
    succeeds("copy M2 radio m1")
    succeeds("copy m1 Radio M1 --replace")
    succeeds("create m1 clock --banks 8,4,1")
    succeeds("create M3 Radio --banks 4")
    succeeds("create M3 radio --banks 4")
    expect run_command("create M3 RADIO --banks 4").exit_code == 1
  })
}

test "an earlier build's journal is protected from its next change on" with scenarios {
  run_as_written()
  on_new_machine(() => {
    write_sample("{first_build}/{each("changes", "checkpoint")}")
    older = files_in("data").values()
    succeeds("assign M1 radio 2:1 U9")
    survives_damage("sheet M1 radio", _ => copy older)
  })
}

test "whatever fails, that change is all or nothing" with scenarios {
  on_new_machine(() => {
    write_sample("{first_build}/changes")

    // A run that stops short of the journal's first receipt leaves it to the next change.
    check_all_or_nothing("assign M1 radio 2:1 U9", reads: reads, ignored_files: [
      "data/last_change",
    ])
  })
}

test "a change doesn't lock everyone out of a journal that has lost its smaller file"
    with scenarios {
  on_new_machine(() => {
    starts_journal("create M1 radio --banks 8,4")
    succeeds("assign M1 radio 1:1 A")
    remove_file("data/layouts.1")
    remove_file("data/last_change")
    succeeds("assign M1 radio 1:2 B")
    expect run_command("export M1 radio")
      == CommandResult { stdout: header + "1,1,single,A\n1,2,single,B\n" }
  })
}

test "nor out of an earlier build's" with scenarios {
  on_new_machine(() => {
    write_sample("{first_build}/changes")
    remove_file("data/layouts.0")
    succeeds("create NEW p --banks 4")
    succeeds("delete NEW p")
    prints_as(:first)
  })
}

test "one that has lost its larger file is refused, and left as it is" with scenarios {
  on_new_machine(() => {
    write_sample("{first_build}/changes")
    remove_file("data/layouts.1")
    found = files_in("data")
    finds_damage("create NEW p --banks 4")
    expect files_in("data") == found
  })
}

// Every mix of what an interrupted copy may leave of each file: nothing, a part or all of it.
fn partial_copies(whole: Files) -> List<Files> {
  var copies: List<Files> = [Map()]
  for path, contents in whole {
    for others in copy copies {
      for size in [0, 40, contents.trim_chars("\0").size - 30, contents.size] {
        var files = copy others
        files[path] = copy contents.first_items(max(size, 0))
        copies.push(files)
      }
    }
  }

  copies
}

// Expects a `create` on each partial copy of data to be shown afterwards, or else to touch nothing.
fn survives_partial_copies() {
  product = each("p", "x".repeat(48 * 1024))  // The long one makes a checkpoint due.
  for files in partial_copies(files_in("data")) {
    restore(files)
    outcome = run_command("create NEW {product} --banks 4")
    if outcome.exit_code == 0 {
      expect run_command("export NEW {product}") == CommandResult { stdout: header }
    } else {
      expect outcome.exit_code == 3 and outcome.stderr.contains("the journal is damaged")
      expect files_in("data") == files
    }
  }
}

test "whatever its files have lost, a journal shows a change that it took, or is left as it is"
    with scenarios {
  run_as_written()
  with_radio(() => {
    for _ in 0..each(0, 1, 2) { force_checkpoint() }
    survives_partial_copies()
  })
}

test "whatever its files have lost, an old journal shows a change that it took, or is left as it is"
    with scenarios {
  run_as_written()
  on_new_machine(() => {
    write_sample("{first_build}/{each("changes", "checkpoint")}")
    survives_partial_copies()
  })
}

test "a layout with invisible characters in its names can still be used" with scenarios {
  on_new_machine(() => {
    // That build let a name hold invisible characters. It created this layout and assigned one
    // reel.
    write_sample("73a5e8a")
    layout = "\u{feff}M1 radio\u{200b}"
    force_checkpoint()
    expect run_command("sheet {layout}").stdout.contains("1     1      single  R\u{ad}1\n")

    exported = run_command("export {layout}").stdout
    expect run_command("load {layout} - --replace", exported) == CommandResult {}
    expect run_command("export {layout}").stdout == exported

    // The old name isn't brought into another layout that way.
    succeeds("create M2 clock --banks 4")
    expect run_command("load M2 clock -", exported).exit_code == 1

    succeeds("assign {layout} 1:2 R2")
    succeeds("remove {layout} 1:1")
    succeeds("move {layout} 1:2 1:1")
    succeeds("copy {layout} M1")
    succeeds("delete {layout} --force")
  })
}

test "an earlier build's journal of no layouts is still a journal" with scenarios {
  on_new_machine(() => {
    // That build created a layout and deleted it, and then made a checkpoint, which has no records.
    write_sample("649f48f")
    expect run_command("list") == CommandResult { stdout: "There are no layouts.\n" }
    succeeds("create M1 radio --banks 4")
  })
}
