// What commands print on a full disk, and what they say there of a change that's in doubt.
import server/scenarios { CommandResult, power_loss, run_command, set_disk_fault, write_file }
import ../main { on_new_machine }
import ./helpers/commands {
  Write, radio_export, radio_sheet, revision, starts_journal, succeeds, with_radio, write_revision,
}
import ./helpers/disk { file_bytes, run_on_dying_disk, set_free_bytes }

test "on a full disk, a change fails and the sheet still prints" with scenarios {
  with_radio(() => {
    set_disk_fault(:full)
    expect run_command("remove M1 radio 1:1").exit_code == 3
    expect run_command("sheet M1 radio").stdout == radio_sheet

    set_disk_fault(:ok)
    expect run_command("remove M1 radio 1:1").exit_code == 0
  })
}

test "a sheet that was printed on a full disk still holds after a power cut" with scenarios {
  with_radio(() => {
    simulate(() => { _ = run_command("move M1 radio 1:2 2:2") })
    set_disk_fault(:full, optional: true)
    printed = run_command("sheet M1 radio")
    expect printed.exit_code == 0
    power_loss()
    set_disk_fault(:ok)
    expect run_command("sheet M1 radio").stdout == printed.stdout
  })
}

test "if there's no room to bring last_change up to date, the sheet prints with a warning"
    with scenarios {
  with_radio(() => {
    behind = file_bytes("data/last_change")
    succeeds("assign M1 radio 2:1 U1")
    write_file("data/last_change", behind)  // As if that run had been killed before its receipt.
    set_free_bytes(0)
    printed = run_command("sheet M1 radio")
    expect printed.exit_code == 0 and printed.stdout.contains("U1")
    expect printed.stderr.contains("a loss of the last change wouldn't be noticed")
  })
}

// A record that holds this name reaches a new block, which a failed sync loses for good.
const block_name: Text = "x".repeat(4096)

fn warns_of_power_cut(outcome: CommandResult) -> Bool {
  outcome.stderr.contains("may show now and be gone after a power cut")
}

test "a sheet that shows a change in doubt warns if a power cut could take it back" with scenarios {
  with_radio(() => {
    _ = run_on_dying_disk("assign M1 radio 2:1 {block_name}", each(0..30))
    set_free_bytes(0)
    printed = run_command("sheet M1 radio")
    expect printed.exit_code == 0
    power_loss()
    still_shows = run_command("sheet M1 radio").stdout.contains(block_name)
    expect still_shows == printed.stdout.contains(block_name) or warns_of_power_cut(printed)
  })
}

// Turns a command for the radio into one for the product that's called `block_name`.
fn with_block_name(arguments: Str) -> Text { arguments.replace("radio", block_name) }

// Tries a change on a dying disk, and then asks a question, with or without room on the disk.
// Unless that fails or warns, this cuts the power and passes the answer to `check`.
fn ask_and_cut_power(write: Write, question: Str, check: fn(CommandResult)) {
  on_new_machine(() => {
    starts_journal("create M1 {block_name} --banks 4,4")
    three_feeders = radio_export + "2,4,single,U2\n"
    expect run_command("load M1 {block_name} -", three_feeders) == CommandResult {}
    write_revision()
    _ = run_on_dying_disk(with_block_name(write.arguments), each(0..16))

    has_room = each(false, true)
    if not has_room { set_free_bytes(0) }
    answer = run_command(question)
    if answer.exit_code == 3 or warns_of_power_cut(answer) {
      expect not has_room
      return
    }

    power_loss()
    set_free_bytes(1_000_000)
    check(answer)
  })
}

// An engineer learns whether a change was saved by printing the layout, or by repeating the change.
test "what's printed of a change in doubt holds after a power cut, unless it warns" with scenarios {
  question = with_block_name(each("sheet M1 radio", "list", "export M1 radio"))
  ask_and_cut_power(each(Write.all), question, answer => {
    again = run_command(question)
    expect again.exit_code == answer.exit_code and again.stdout == answer.stdout
  })
}

// Whether the repeat was done or refused, the change is there, and so a third try is refused.
test "a change in doubt that's been repeated is there after a power cut, unless it warns"
    with scenarios {
  write = each(Write.all.filter(kind => kind.is_refused_if_repeated))
  change = with_block_name(write.arguments)
  ask_and_cut_power(write, change, _ => { expect run_command(change).exit_code == 1 })
}

test "a load in doubt is accepted again, and is then there after a power cut, unless it warns"
    with scenarios {
  ask_and_cut_power(:load, with_block_name(Write.load.arguments), answer => {
    expect answer.exit_code == 0 and run_command("export M1 {block_name}").stdout == revision
  })
}
