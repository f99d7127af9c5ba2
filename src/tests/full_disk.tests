// What commands print on a full disk, and what they say there of a change that's in doubt.
import server/scenarios { CommandResult, power_loss, run_command, set_disk_fault, write_file }
import ../main { on_new_machine }
import ./helpers/commands {
  Write, header, radio_sheet, revision, starts_journal, succeeds, with_radio, write_revision,
}
import ./helpers/disk { file_bytes, run_on_dying_disk, set_free_bytes }

test "on a full disk, a change fails and the sheet still prints" with scenarios {
  with_radio(() => {
    set_disk_fault(:full)
    expect run_command("remove M1 radio 1:1").exit_code == 3
    expect run_command("sheet M1 radio").stdout == radio_sheet

    set_disk_fault(:ok)
    expect run_command("remove M1 radio 1:1").exit_code == 0
  })
}

test "a sheet that was printed on a full disk still holds after a power cut" with scenarios {
  with_radio(() => {
    simulate(() => { _ = run_command("move M1 radio 1:2 2:2") })
    set_disk_fault(:full, optional: true)
    printed = run_command("sheet M1 radio")
    expect printed.exit_code == 0
    power_loss()
    set_disk_fault(:ok)
    expect run_command("sheet M1 radio").stdout == printed.stdout
  })
}

test "if there's no room to bring last_change up to date, the sheet prints with a warning"
    with scenarios {
  with_radio(() => {
    behind = file_bytes("data/last_change")
    succeeds("assign M1 radio 2:1 U1")
    write_file("data/last_change", behind)  // As if that run had been killed before its receipt.
    set_free_bytes(0)
    printed = run_command("sheet M1 radio")
    expect printed.exit_code == 0 and printed.stdout.contains("U1")
    expect printed.stderr.contains("a loss of the last change wouldn't be noticed")
  })
}

fn warns_of_power_cut(outcome: CommandResult) -> Bool {
  outcome.stderr.contains("may show now and be gone after a power cut")
}

test "a sheet that shows a change in doubt warns if a power cut could take it back" with scenarios {
  with_radio(() => {
    reel = "x".repeat(4096)  // Its record reaches a new block, which a failed sync loses for good.
    _ = run_on_dying_disk("assign M1 radio 2:1 {reel}", each(0..30))
    set_free_bytes(0)
    printed = run_command("sheet M1 radio")
    expect printed.exit_code == 0
    power_loss()
    still_shows = run_command("sheet M1 radio").stdout.contains(reel)
    expect still_shows == printed.stdout.contains(reel) or warns_of_power_cut(printed)
  })
}

// An engineer learns whether a change was saved from the sheet, from the list or by repeating it.
test "whatever a command says of a change in doubt holds after a power cut, unless it warns"
    with scenarios {
  on_new_machine(() => {
    // With this name each record reaches a new block, which a failed sync loses for good.
    product = "x".repeat(4096)
    starts_journal("create M1 {product} --banks 4,4")
    write = each(Write.all)
    if write is :swap {
      input = header + "1,1,single,R1\n2,4,single,U2\n"
      expect run_command("load M1 {product} -", input) == CommandResult {}
    } else {
      succeeds("assign M1 {product} 1:2 J4 --double")
    }

    write_revision()
    change = write.arguments.replace("radio", product)
    _ = run_on_dying_disk(change, each(0..16))

    has_room = each(false, true)
    if not has_room { set_free_bytes(0) }

    // A swap that's repeated undoes itself, so only reading the layout shows whether it was there.
    recheck = if write is :swap { "export M1 {product}" } else { copy change }
    question = each("sheet M1 {product}", "list", recheck)
    answer = run_command(question)
    if has_room {
      expect answer.exit_code != 3 and not warns_of_power_cut(answer)
    }

    if answer.exit_code == 3 or warns_of_power_cut(answer) { return }

    power_loss()
    set_free_bytes(1_000_000)
    if question == change and change.starts_with("load") {
      // A load that's repeated is accepted, so that wouldn't show whether it was there.
      expect answer.exit_code == 0 and run_command("export M1 {product}").stdout == revision
      return
    }

    again = run_command(question)
    if question == change {
      expect again.exit_code == 1  // Whether the repeat was done or refused, the change was there.
    } else {
      expect again.exit_code == answer.exit_code and again.stdout == answer.stdout
    }
  })
}
