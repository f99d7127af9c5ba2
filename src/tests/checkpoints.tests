// A checkpoint keeps every layout, whatever fails while it's written.
import server/scenarios {
  CommandResult, check_all_or_nothing, count_files_containing, power_loss, run_command,
}
import ./helpers/checkpoints {
  force_checkpoint, long_name, longer_name, longest_names, next_checkpoint,
}
import ./helpers/commands { radio_sheet, reads, succeeds, with_radio }
import ./helpers/disk { live_file }

// The tests below would still pass if a change of sizes left them with no checkpoint to disturb.
test "checkpoints come when next_checkpoint expects them, and reuse the files in turn"
    with scenarios {
  with_radio(() => {
    earlier = each(0, 1, 2)
    command = next_checkpoint(earlier)
    expect live_file() == "data/layouts.{earlier % 2}" and count_files_containing(long_name) == 1
    succeeds(command)
    expect live_file() == "data/layouts.{1 - earlier % 2}"
      and count_files_containing(long_name) == 0
  })
}

test "one reel with a name that's meant to make a checkpoint due does make one" with scenarios {
  with_radio(() => {
    succeeds("assign M1 radio 2:1 {each(longer_name, longest_names[0], longest_names[1])}")
    expect live_file() == "data/layouts.1"
  })
}

test "a checkpoint of no layouts brings none back" with scenarios {
  with_radio(() => {
    succeeds("delete M1 radio --force")
    force_checkpoint()
    expect run_command("list") == CommandResult { stdout: "There are no layouts.\n" }
    succeeds("create M1 radio --banks 9")
  })
}

test "whatever fails during the first checkpoint, no layout is harmed" with scenarios {
  with_radio(() => {
    succeeds("copy M1 radio M2")

    // If the disk fails as the old log is being emptied, that file keeps bytes that nothing reads.
    check_all_or_nothing("assign M1 radio 2:1 {longer_name}", reads: reads, ignored_files: [
      "data/layouts.0",
    ])
  })
}

// As in the first checkpoint, the file that's being emptied may keep bytes that nothing reads.
fn later_checkpoint_is_all_or_nothing(earlier: Int) {
  with_radio(() => {
    command = next_checkpoint(earlier)
    check_all_or_nothing(command, reads: reads, ignored_files: [live_file()])
  })
}

test "whatever fails during the second checkpoint, no layout is harmed" with scenarios {
  later_checkpoint_is_all_or_nothing(1)
}

test "whatever fails during the third checkpoint, no layout is harmed" with scenarios {
  later_checkpoint_is_all_or_nothing(2)
}

test "what a failed checkpoint leaves behind doesn't harm the next ones" with scenarios {
  with_radio(() => {
    command = next_checkpoint(each(0, 1))
    moved = run_command("sheet M2 radio").stdout
    simulate(() => { _ = run_command(command) })

    for long_reel in longest_names {
      expect run_command("assign M1 radio 2:1 {long_reel}").exit_code == 0
      expect run_command("remove M1 radio 2:1").exit_code == 0
      power_loss()
      expect run_command("sheet M1 radio").stdout == radio_sheet
      expect run_command("sheet M2 radio").stdout == moved
    }

    expect count_files_containing(longest_names[0]) == 0
  })
}
