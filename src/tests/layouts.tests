// The commands that make, change and print a layout, a feeder at a time.
import server/scenarios { CommandResult, run_command }
import ../main { on_new_machine }
import ./helpers/commands {
  is_refused, radio_sheet, starts_journal, succeeds, with_crowded_radio, with_radio,
}
import ./helpers/disk { files_in }

test "the sheet shows the reels that earlier runs assigned" with scenarios {
  with_radio(() => {
    expect run_command("sheet M1 radio") == CommandResult { stdout: radio_sheet }
  })
}

test "the first example in README.md runs as shown" with scenarios {
  on_new_machine(() => {
    starts_journal("create M1 radio --banks 8,4")
    succeeds("assign M1 radio 1:1 LED-red")
    succeeds("assign M1 radio 1:2 USB-C --double")
    stdout = """
      Setup sheet for radio on M1

      Bank  Slots  Feeder  Reel
      1     1      single  LED-red
      1     2-3    double  USB-C
      1     4-8    empty
      2     1-4    empty

      """
    expect run_command("sheet M1 radio") == CommandResult { stdout }
  })
}

test "a refusal says why, and changes nothing" with scenarios {
  with_radio(() => {
    is_refused("assign M1 radio 1:3 X", "slot 1:3 is taken by the double-width feeder with J4")
    is_refused(
      "assign M1 radio 1:4 X --double",
      "a double-width feeder can't start at 1:4, the last slot of its bank",
    )
    is_refused("assign M1 radio 1:5 X", "there's no slot 1:5: bank 1 has 4 slots")
    is_refused("assign M1 radio 3:1 X", "there's no slot 3:1: the machine has 2 banks")
    is_refused("assign M1 clock 1:1 X", "M1 has no layout for clock")
    is_refused("sheet M2 radio", "M2 has no layout for radio")
    is_refused("create M1 radio --banks 4,4", "M1 already has a layout for radio")
    is_refused("create M1 clock --banks 8", "M1 has banks of 4,4 slots, not 8")
    expect run_command("sheet M1 radio").stdout == radio_sheet
  })
}

test "feeders are moved and removed by either of their slots" with scenarios {
  with_radio(() => {
    is_refused(
      "move M1 radio 1:2 1:4",
      "a double-width feeder can't start at 1:4, the last slot of its bank",
    )
    is_refused("move M1 radio 1:2 1:1", "slot 1:1 is taken by the single-width feeder with R1")
    is_refused("remove M1 radio 1:4", "slot 1:4 is empty")
    succeeds("move M1 radio 1:3 2:3")
    succeeds("remove M1 radio 1:1")
    expect run_command("sheet M1 radio").stdout == """
      Setup sheet for radio on M1

      Bank  Slots  Feeder  Reel
      1     1-4    empty
      2     1-2    empty
      2     3-4    double  J4

      """
  })
}

test "feeders are swapped by either of their slots, within a bank or across two" with scenarios {
  with_crowded_radio(() => {
    succeeds("swap M1 radio 1:1 1:2")
    succeeds("swap M1 radio 2:4 1:3")
    succeeds("swap M1 radio 1:5 2:2")
    is_refused("swap M1 radio 1:1 1:7", "slot 1:7 is empty")
    is_refused("swap M1 radio 1:3 1:4", "both slots name the feeder with SD, so name another")
    stdout = """
      Setup sheet for radio on M1

      Bank  Slots  Feeder  Reel
      1     1      single  LED-red
      1     2      single  10k
      1     3-4    double  SD
      1     5-6    double  HDMI
      1     7      empty
      1     8      single  1uF
      2     1      single  100n
      2     2      empty
      2     3-4    double  USB-C

      """
    expect run_command("sheet M1 radio") == CommandResult { stdout }
  })
}

test "a refused swap names the first slot that's at fault, and saves nothing" with scenarios {
  with_crowded_radio(() => {
    found = files_in("data")
    is_refused("swap M1 radio 1:7 1:1", "slot 1:7 is empty")
    is_refused("swap M1 radio 1:7 1:6", "slot 1:7 is empty")
    is_refused("swap M1 radio 1:7 1:7", "slot 1:7 is empty")
    is_refused("swap M1 radio 1:7 1:9", "slot 1:7 is empty")
    is_refused("swap M1 radio 1:9 1:7", "there's no slot 1:9: bank 1 has 8 slots")
    is_refused("swap M1 radio 1:1 3:1", "there's no slot 3:1: the machine has 2 banks")
    is_refused("swap M1 radio 1:1 1:1", "both slots name the feeder with 10k, so name another")
    is_refused("swap M1 tv 1:1 1:2", "M1 has no layout for tv")
    expect files_in("data") == found
  })
}

test "a swap that leaves a double-width feeder no room says why, in either order" with scenarios {
  with_crowded_radio(() => {
    (single, message) = each(
      ("1:1", "slot 1:2 is taken by the single-width feeder with LED-red"),
      ("1:2", "after the swap, both feeders would take up slot 1:3"),
      ("1:8", "a double-width feeder can't start at 1:8, the last slot of its bank"),
    )
    found = files_in("data")
    is_refused("swap M1 radio {single} 1:4", message)
    is_refused("swap M1 radio 1:3 {single}", message)
    expect files_in("data") == found
  })
}

test "in a run of changes, the sheet shows just those that were accepted" with scenarios {
  on_new_machine(() => {
    starts_journal("create M1 radio --banks 4,3")
    succeeds("assign M1 radio 1:2 USB-C --double")
    is_refused(
      "assign M1 radio 2:3 HDMI --double",
      "a double-width feeder can't start at 2:3, the last slot of its bank",
    )
    succeeds("move M1 radio 1:3 1:3")
    succeeds("assign M1 radio 1:2 10k")
    is_refused("swap M1 radio 1:2 1:4", "after the swap, both feeders would take up slot 1:3")
    is_refused(
      "delete M1 radio",
      "the layout for radio on M1 still has feeders, so it takes --force",
    )
    stdout = """
      Setup sheet for radio on M1

      Bank  Slots  Feeder  Reel
      1     1      empty
      1     2      single  10k
      1     3-4    double  USB-C
      2     1-3    empty

      """
    expect run_command("sheet M1 radio") == CommandResult { stdout }
  })
}

test "a layout is copied to a sister machine" with scenarios {
  with_radio(() => {
    succeeds("copy M1 radio M2")
    expect run_command("sheet M2 radio").stdout == radio_sheet.replace("M1", "M2")

    succeeds("remove M2 radio 1:1")
    is_refused("copy M1 radio M2", "M2 already has a layout for radio")
    succeeds("copy M1 radio M2 --replace")
    expect run_command("sheet M2 radio").stdout == radio_sheet.replace("M1", "M2")

    succeeds("create M3 clock --banks 8")
    is_refused("copy M1 radio M3", "M3 has banks of 8 slots, not 4,4")
    is_refused("copy M1 radio M1", "the layout is already on M1, so name another machine")
  })
}

test "layouts are listed in order, until they're deleted" with scenarios {
  with_radio(() => {
    succeeds("create M0 radio --banks 12")
    succeeds("create M1 clock --banks 4,4")
    expect run_command("list").stdout == """
      Machine  Product  Banks  Feeders
      M0       radio    12     0
      M1       clock    4,4    0
      M1       radio    4,4    2

      """

    is_refused(
      "delete M1 radio",
      "the layout for radio on M1 still has feeders, so it takes --force",
    )
    for layout in ["M1 radio --force", "M1 clock", "M0 radio"] { succeeds("delete {layout}") }
    expect run_command("list") == CommandResult { stdout: "There are no layouts.\n" }
  })
}
