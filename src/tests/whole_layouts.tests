// The commands that take or print whole layouts: export, load, its preview, and changeover.
import server/scenarios { CommandResult, run_command, write_file }
import ../main { on_new_machine }
import ./helpers/commands {
  finds_no_journal, header, is_refused, radio_export, radio_sheet, starts_journal, succeeds,
  with_radio,
}
import ./helpers/disk { files_in }

// Runs a test's commands where M1 has a radio layout that was loaded from a spreadsheet.
fn with_loaded_radio(scene: fn()) {
  on_new_machine(() => {
    write_file(
      "radio.csv",
      "\u{feff}REEL,Maker,Bank,Slot,Feeder\r\nLED-red,,1,8,single\r\n"
        + "\"Jack, 1/4\"\"\",Acme,2,1,Double\r\n,,,,\r\n 10k ,,1,1,single\r\n"
        + "USB-C,,1,2,double\r\n10k,,1,5,single\r\n",
    )
    starts_journal("create M1 radio --banks 8,4")
    succeeds("load M1 radio radio.csv")
    scene()
  })
}

const loaded_export = """
  Bank,Slot,Feeder,Reel
  1,1,single,10k
  1,2,double,USB-C
  1,5,single,10k
  1,8,single,LED-red
  2,1,double,"Jack, 1/4\"\"\"

  """

test "a layout is exported as CSV" with scenarios {
  with_radio(() => {
    expect run_command("export M1 radio") == CommandResult { stdout: radio_export }
    is_refused("export M1 clock", "M1 has no layout for clock")
  })
}

test "a load gives a layout just the file's feeders, but replaces none unasked" with scenarios {
  with_loaded_radio(() => {
    write_file("none.csv", header)
    is_refused(
      "load M1 radio none.csv",
      "the layout for radio on M1 already has feeders, so it takes --replace",
    )
    is_refused("load M1 tv radio.csv", "M1 has no layout for tv")
    expect run_command("export M1 radio") == CommandResult { stdout: loaded_export }

    succeeds("load M1 radio none.csv --replace")
    expect run_command("export M1 radio") == CommandResult { stdout: header }
  })
}

test "a no-break space beside a quoted cell doesn't change the reel" with scenarios {
  on_new_machine(() => {
    starts_journal("create M1 radio --banks 8,4")
    input = header
      + "1,1,single,\u{a0}\"10k, 1%\"\n1,2,single,\u{3000}\"22k\"\u{a0}\n"
      + "1,3,double,\"CAP 4,7uF\",, \n"
    expect run_command("load M1 radio -", input) == CommandResult {}

    // This header has a fifth column, with no name.
    revised = "Bank,Slot,Feeder,Reel,\n1,1,single,\"10k, 1%\",check\n1,3,double,\"CAP 4,7uF\",\n"
    stdout = """
      Changes to radio on M1

      Step  Bank  Slots  Feeder  Reel  Note
      off   1     2      single  22k

      Feeders that stay: 2

      """
    expect run_command("load M1 radio - --preview", revised) == CommandResult { stdout }
    expect run_command("export M1 radio").stdout
      == header + "1,1,single,\"10k, 1%\"\n1,2,single,22k\n1,3,double,\"CAP 4,7uF\"\n"
  })
}

test "a preview prints what a load would change, and saves nothing" with scenarios {
  with_loaded_radio(() => {
    write_file(
      "swap.csv",
      header
        + "1,1,single,LED-red\n1,2,double,USB-C\n1,5,single,10k\n1,8,single,10k\n"
        + "2,1,double,\"Jack, 1/4\"\"\"\n",
    )
    stdout = """
      Changes to radio on M1

      Step  Bank  Slots  Feeder  Reel     Note
      off   1     1      single  10k      to 1:8
      off   1     8      single  LED-red  to 1:1
      on    1     1      single  LED-red  from 1:8
      on    1     8      single  10k      from 1:1

      Feeders that stay: 3

      """
    found = files_in("data")
    flags = each("", "--replace")
    expect run_command("load M1 radio swap.csv --preview {flags}") == CommandResult { stdout }
    expect files_in("data") == found
    expect run_command("export M1 radio").stdout == loaded_export
  })
}

test "a bad row refuses the whole load, and each gets a line" with scenarios {
  with_loaded_radio(() => {
    write_file(
      "bad.csv",
      header
        + "1,1,double,USB-C\n\n1,2,single,10k\n1,8,double,HDMI\n1,8,single,LED-red\n"
        + "2,1,triple,SD\n",
    )
    stderr = """
      feeders: row 4: slot 1:2 is taken by the double-width feeder with USB-C, from row 2
      feeders: row 5: a double-width feeder can't start at 1:8, the last slot of its bank
      feeders: row 7: Feeder must be single or double

      """
    found = files_in("data")
    flags = each("--replace", "--preview", "")
    expect run_command("load M1 radio bad.csv {flags}") == CommandResult { exit_code: 1, stderr }
    expect files_in("data") == found
  })
}

test "a load of a file that's refused says why" with scenarios {
  with_radio(() => {
    (contents, message) = each(
      (concat([""]), "the file is empty"),
      (concat([header, [0xff]]), "the file isn't UTF-8, so save it as CSV UTF-8"),
      (concat([header, "1,1,single,\"A\n"]), "a quote in row 2 is left open"),
      (concat(["Bank,Slot,Reel\n"]), "the file's first row has no Feeder column"),
      (concat(["reel,", header]), "the file's first row repeats the Reel column"),
      (concat([header, "1,1,single\n"]), "row 2: Reel is missing"),
      (concat([header, "1,x,single,A\n"]), "row 2: Slot must be a whole number, from 1 up"),
      (concat([header, "3,1,single,A\n"]), "row 2: there's no slot 3:1: the machine has 2 banks"),
    )
    write_file("bad.csv", contents)
    is_refused("load M1 radio bad.csv --replace", message)
    expect run_command("sheet M1 radio").stdout == radio_sheet
  })
}

test "a comma that isn't quoted doesn't cut a reel's name short" with scenarios {
  with_radio(() => {
    (contents, flag, row) = each(
      (header + "1,1,single,10k\n1,2,single,CAP 4,7uF\n", "--replace", 3),
      ("Bank,Slot,Feeder,Reel,Note\n1,1,single,10k,,,spare\n", "--preview", 2),
    )
    write_file("bad.csv", contents)
    is_refused(
      "load M1 radio bad.csv {flag}",
      "row {row}: there's text past the header's last column. If a name has a comma, put it in quotes",
    )
    expect run_command("sheet M1 radio").stdout == radio_sheet
  })
}

test "a load of a file that can't be read exits with 3" with scenarios {
  with_radio(() => {
    write_file("boards/radio.csv", header)
    file = each("missing.csv", "boards")
    outcome = run_command("load M1 radio {file} --replace")
    expect outcome.exit_code == 3 and outcome.stderr.contains(file)
    expect run_command("sheet M1 radio").stdout == radio_sheet
  })
}

test "a load reports a missing journal or layout before what's wrong in the file" with scenarios {
  with_radio(() => {
    flags = each("", "--preview")
    finds_no_journal("load M1 radio - --data other {flags}", "other")
    is_refused("load M1 tv - {flags}", "M1 has no layout for tv")
  })
}

test "a changeover is between two of one machine's products" with scenarios {
  with_radio(() => {
    succeeds("create M1 tv --banks 4,4")
    succeeds("assign M1 tv 1:1 R1")
    succeeds("assign M1 tv 2:3 J4 --double")
    succeeds("assign M1 radio 1:4 LED-red")
    succeeds("create M2 clock --banks 4,4")
    found = files_in("data")
    stdout = """
      Changeover from radio to tv on M1

      Step  Bank  Slots  Feeder  Reel     Note
      off   1     2-3    double  J4       to 2:3
      off   1     4      single  LED-red
      on    2     3-4    double  J4       from 1:2

      Feeders that stay: 1

      """
    expect run_command("changeover M1 radio tv") == CommandResult { stdout }
    is_refused("changeover M1 radio clock", "M1 has no layout for clock")
    is_refused("changeover M1 clock radio", "M1 has no layout for clock")
    expect files_in("data") == found
  })
}

test "a layout is loaded from standard input, and changed over to" with scenarios {
  with_loaded_radio(() => {
    succeeds("create M1 tv --banks 8,4")
    input = header
      + "1,2,single,10k\n1,3,double,USB-C\n1,7,double,LED-red\n2,1,double,\"Jack, 1/4\"\"\"\n"
    expect run_command("load M1 tv -", input) == CommandResult {}
    stdout = """
      Changeover from radio to tv on M1

      Step  Bank  Slots  Feeder  Reel     Note
      off   1     1      single  10k      to 1:2
      off   1     2-3    double  USB-C    to 1:3
      off   1     5      single  10k
      off   1     8      single  LED-red
      on    1     2      single  10k      from 1:1
      on    1     3-4    double  USB-C    from 1:2
      on    1     7-8    double  LED-red

      Feeders that stay: 1

      """
    expect run_command("changeover M1 radio tv") == CommandResult { stdout }
  })
}
