// A change is all or nothing under a kill, a power cut or a failing disk, and what a command has
// said of it is true afterwards.
import server/scenarios { check_all_or_nothing, power_loss, run_command, write_file }
import ../storage/journal { checkpoint_bytes }
import ../main { on_new_machine }
import ./helpers/commands {
  Write, header, radio_sheet, reads, succeeds, with_radio, with_three_feeders,
}
import ./helpers/disk { live_file, run_on_dying_disk }

// The tests below would still pass if one of them had nothing to save.
test "each Write is accepted where the radio has three feeders" with scenarios {
  with_three_feeders(() => succeeds(each(Write.all).arguments))
}

// Tries a kill, a power cut and a failing disk at each of a change's file operations.
fn is_all_or_nothing(write: Write) {
  with_three_feeders(() => check_all_or_nothing(write.arguments, reads: reads))
}

test "whatever fails, create is all or nothing" with scenarios { is_all_or_nothing(:create) }
test "whatever fails, assign is all or nothing" with scenarios { is_all_or_nothing(:assign) }
test "whatever fails, move is all or nothing" with scenarios { is_all_or_nothing(:move) }
test "whatever fails, swap is all or nothing" with scenarios { is_all_or_nothing(:swap) }
test "whatever fails, remove is all or nothing" with scenarios { is_all_or_nothing(:remove) }
test "whatever fails, copy is all or nothing" with scenarios { is_all_or_nothing(:copy_to) }
test "whatever fails, delete is all or nothing" with scenarios { is_all_or_nothing(:delete) }
test "whatever fails, load is all or nothing" with scenarios { is_all_or_nothing(:load) }

// Its record takes several blocks, and makes a checkpoint due.
test "whatever fails, a load of many feeders is all or nothing" with scenarios {
  with_radio(() => {
    succeeds("create M2 radio --banks 95")
    rows = List.filled_by(95, at => "1,{at + 1},single,{at.zero_pad(checkpoint_bytes / 80)}\n")
    write_file("many.csv", header + rows.join(""))
    check_all_or_nothing("load M2 radio many.csv", reads: reads, ignored_files: [live_file()])
  })
}

test "whatever fails, the first change in a folder is made whole or not at all" with scenarios {
  on_new_machine(() => check_all_or_nothing("create M1 radio --banks 4,4", reads: reads))
}

test "a sheet that was printed still holds after a power cut" with scenarios {
  with_radio(() => {
    simulate(() => { _ = run_command("move M1 radio 1:2 2:2") })
    printed = run_command("sheet M1 radio")
    expect printed.exit_code == 0
    power_loss()
    expect run_command("sheet M1 radio").stdout == printed.stdout
  })
}

test "a change that's reported as failed wasn't made, unless the message is in doubt"
    with scenarios {
  with_radio(() => {
    outcome = simulate(() => run_command("remove M1 radio 1:1"))
    if outcome.exit_code == 3 and not outcome.stderr.contains("may or may not be saved") {
      expect run_command("sheet M1 radio").stdout == radio_sheet
    }
  })
}

// A simulation's disk recovers in time for a failed record to be taken out again. This one doesn't.
test "if the disk dies during a change, the exit code and the message tell the truth"
    with scenarios {
  with_radio(() => {
    loses_power = each(false, true)
    var outcomes = Set<Text>()
    for working_calls in 0..30 {
      outcome = run_on_dying_disk("assign M1 radio 2:1 U1", working_calls)
      if loses_power { power_loss() }

      was_saved = run_command("remove M1 radio 2:1").exit_code == 0
      if outcome.exit_code == 0 {
        expect was_saved
        outcomes.add("done")
      } else if outcome.stderr.contains("may or may not be saved") {
        expect outcome.exit_code == 3
        outcomes.add("in doubt")
      } else {
        expect outcome.exit_code == 3 and not was_saved
        outcomes.add("failed")
      }

      expect run_command("sheet M1 radio").stdout == radio_sheet
    }

    expect outcomes == Set.of(["done", "failed", "in doubt"])
  })
}
