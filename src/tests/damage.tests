// With one file cut short, overwritten or removed, a journal shows every finished change or is
// refused.
import server/scenarios {
  CommandResult, power_loss, read_file_bytes, remove_file, run_command, write_file,
}
import ../main { on_new_machine }
import ./helpers/checkpoints { force_checkpoint }
import ./helpers/commands {
  Write, finds_damage, other_reads, radio_sheet, reads, starts_journal, succeeds, with_radio,
}
import ./helpers/disk { file_bytes, files_in, live_file, restore, run_on_dying_disk }
import ./helpers/samples { first_build, write_sample }

test "a damaged or missing journal file is reported, and isn't taken for an empty one"
    with scenarios {
  with_radio(() => {
    saved = read_file_bytes("data/layouts.0") else panic("the journal has been written")
    if each(false, true) {
      remove_file("data/layouts.0")
    } else {
      write_file("data/layouts.0", saved.replace("R1", "R7"))
    }

    finds_damage(each("list", "sheet M1 radio", "create M2 radio --banks 4"))
  })
}

// A checkpoint has a record for each layout, so a part of one could pass for a smaller floor.
test "a checkpoint that's cut short or altered at any byte is reported" with scenarios {
  with_radio(() => {
    succeeds("copy M1 radio M2")
    force_checkpoint()
    path = live_file()
    saved = file_bytes(path)
    for at, byte in saved {
      write_file(path, saved[..at])
      finds_damage("list")
      write_file(path, concat([saved[..at], [byte ^ 1], saved[at + 1..]]))
      finds_damage("list")
    }

    write_file(path, saved)
    expect run_command("sheet M1 radio").stdout == radio_sheet
  })
}

test "a journal that has lost its end doesn't print a sheet" with scenarios {
  run_as_written()
  on_new_machine(() => {
    starts_journal("create M1 radio --banks 30,30,30,30")
    for at in 0..95 {
      succeeds("assign M1 radio {at / 30 + 1}:{at % 30 + 1} RC0402-{at.zero_pad(4)}")
    }

    write_file("data/layouts.0", file_bytes("data/layouts.0")[..4096])
    finds_damage("list")
    finds_damage("sheet M1 radio")
  })
}

// Expects a command to answer as it did before some damage, or else to refuse and touch nothing.
fn answers_or_refuses(arguments: Str, answer: CommandResult) {
  found = files_in("data")
  outcome = run_command(arguments)
  expect not outcome.stderr.contains("stet doc")
  if outcome.exit_code == 3 {
    expect outcome.stdout == "" and outcome.stderr.contains("finished changes are missing")
    expect files_in("data") == found
  } else {
    expect outcome.exit_code == answer.exit_code and outcome.stdout == answer.stdout
  }
}

// Tries a command with each of the journal's files in turn replaced by each of its damaged forms.
fn survives_damage(arguments: Str, damaged_forms: fn([u8]) -> List<List<u8>>) {
  backup = files_in("data")
  answer = run_command(arguments)
  for path, contents in backup {
    restore(backup)
    remove_file(path)
    answers_or_refuses(arguments, answer)
    for damaged in damaged_forms(contents) {
      restore(backup)
      write_file(path, damaged)
      answers_or_refuses(arguments, answer)
    }
  }

  restore(backup)
  expect run_command(arguments) == answer and answer.exit_code != 3
}

type Harm = cut_short | zeroed_to_the_end | filled_to_the_end | one_bit_flipped

// The file with this harm done at each byte, as far as the zeros that pad it.
fn Harm.at_each_byte(self, file: [u8]) -> List<List<u8>> {
  List.filled_by((file.find_last_where(byte => byte != 0) else -1) + 1, at => match self {
    :cut_short => copy file[..at]
    :zeroed_to_the_end => concat([file[..at], List.filled(file.size - at, u8(0))])
    :filled_to_the_end => concat([file[..at], "x".repeat(file.size - at)])
    :one_bit_flipped => concat([file[..at], [file[at] ^ 1], file[at + 1..]])
  })
}

test "with a file harmed at any byte, a journal shows every finished change or is refused"
    with scenarios {
  run_as_written()
  with_radio(() => {
    for _ in 0..each(0, 1, 2) { force_checkpoint() }

    // The last change gives back an earlier sheet, which mustn't vouch for the one between.
    succeeds("assign M1 radio 2:1 U1")
    succeeds("remove M1 radio 2:1")
    harm = each(Harm.all)
    survives_damage("sheet M1 radio", file => harm.at_each_byte(file))
  })
}

test "with an older or a foreign file in the journal, every command answers as before or refuses"
    with scenarios {
  run_as_written()
  with_radio(() => {
    // The other journal has more changes, and its last is the same as this one's.
    starts_journal("--data other create M1 radio --banks 4,4", "other")
    for slot in 1..=4 { succeeds("--data other assign M1 radio 1:{slot} X") }
    succeeds("--data other assign M1 radio 2:4 U2")
    var strays = files_in("other").values() + files_in("data").values()

    for _ in 0..each(0, 1, 2) {
      force_checkpoint()
      strays += files_in("data").values()
    }

    succeeds("assign M1 radio 2:4 U2")
    commands = reads + other_reads + Write.all.map(write => "{write.arguments}")
    survives_damage(each(commands), _ => copy strays)
  })
}

test "once a sheet has shown a change in doubt, damage can't take it back unnoticed"
    with scenarios {
  with_radio(() => {
    older = files_in("data").values()
    _ = run_on_dying_disk("assign M1 radio 2:1 U1", each(0..30))
    if each(false, true) { power_loss() }
    expect run_command("sheet M1 radio").exit_code == 0
    survives_damage("sheet M1 radio", _ => copy older)
  })
}

test "an earlier build's journal is protected against damage from its next change on"
    with scenarios {
  run_as_written()
  on_new_machine(() => {
    write_sample("{first_build}/{each("changes", "checkpoint")}")
    older = files_in("data").values()
    succeeds("assign M1 radio 2:1 U9")
    survives_damage("sheet M1 radio", _ => copy older)
  })
}
