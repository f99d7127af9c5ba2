// Which names of machines, products and reels may come in.
import server/scenarios { CommandResult, run_command }
import ../main { on_new_machine }
import ./helpers/commands { is_refused, starts_journal, succeeds, with_radio }

test "a copy doesn't go to a machine that only looks like the sister" with scenarios {
  with_radio(() => {
    succeeds("create M2 radio --banks 4,4")

    // A spreadsheet's export begins with this byte-order mark.
    expect run_command("copy M1 radio \u{feff}M2 --replace").exit_code == 2
  })
}

test "a slip of the shift key doesn't make a second machine" with scenarios {
  on_new_machine(() => {
    starts_journal("create M2 radio --banks 4")
    succeeds("copy M2 radio Süd")
    is_refused("copy Süd radio m2 --replace", "m2 looks like the machine M2, so use that spelling")
    is_refused(
      "create Su\u{308}d clock --banks 4",
      "Su\u{308}d looks like the machine Süd, so use that spelling",
    )
    is_refused(
      "create M3 Radio --banks 4",
      "Radio looks like the product radio, so use that spelling",
    )
    expect run_command("list").stdout == """
      Machine  Product  Banks  Feeders
      M2       radio    4      0
      Süd      radio    4      0

      """
  })
}

// The names in a row look alike, and no others do.
const spellings: List<List<Text>> = [
  ["Süd", "SÜD", "Su\u{308}d", "sU\u{308}D"],
  ["Sud", "SUD"],
  ["Mệ", "Me\u{323}\u{302}", "MÊ\u{323}"],
  ["Straße", "STRASSE"],
  ["οδος", "ΟΔΟΣ"],
  ["L2", "l2"],
  ["L²"],
]

test "a name comes in exactly when no layout has one that only looks like it" with scenarios {
  run_as_written()
  with_radio(() => {
    (first, second, cleanup) = each(
      ("create A clock --banks 4,4", "create B radio --banks 4,4", "delete B radio"),
      ("create A clock --banks 4,4", "copy M1 radio B --replace", "delete B radio --force"),
      ("create M2 A --banks 4,4", "create M3 B --banks 4,4", "delete M3 B"),
    )

    // Each name is deleted in its turn, which frees its look-alikes for the next.
    for row in spellings {
      for used in row {
        succeeds(first.replace("A", used))
        for typed in spellings.flat_map(names => copy names) {
          outcome = run_command(second.replace("B", typed))
          if typed != used and row.has(typed) {
            expect outcome.exit_code == 1 and outcome.stderr.contains(" {used},")
          } else {
            expect outcome == CommandResult {}
            succeeds(cleanup.replace("B", typed))
          }
        }

        succeeds(first.cut_text(" --").0.replace("create", "delete").replace("A", used))
      }
    }
  })
}

test "names are looked up exactly, and only compared with their own kind" with scenarios {
  with_radio(() => {
    is_refused("sheet m1 radio", "m1 has no layout for radio")
    is_refused("copy M1 Radio M2", "M1 has no layout for Radio")
    succeeds("assign M1 radio 2:1 r1")
    succeeds("create RADIO m1 --banks 4")
  })
}

// Each way to bring in a name, which takes the place of NAME.
const namings: List<Text> = [
  "create NAME radio --banks 4,4",
  "create M1 NAME --banks 4,4",
  "assign M1 radio 2:1 NAME",
  "copy M1 radio NAME",
]

// Marks, zero-width spaces and joiners, a soft hyphen, selectors, fillers and a tag.
const invisible_chars =
  "\u{feff}\u{200e}\u{200b}\u{200c}\u{200d}\u{2060}\u{34f}\u{ad}\u{fe0f}\u{e0100}\u{3164}\u{e0041}"

test "no command brings in a name with a character that a sheet wouldn't show" with scenarios {
  with_radio(() => {
    naming = each(namings)
    for char in invisible_chars.chars {
      for name in ["{char}", "{char}M2", "M{char}2", "M2{char}"] {
        expect run_command(naming.replace("NAME", name)).exit_code == 2
      }
    }
  })
}

test "names in any script are taken as they're written" with scenarios {
  with_radio(() => {
    name = each("10k 0402", "4.7µF/±5%", "Süd", "Su\u{308}d", "基板 A", "기판", "لوحة", "बोर्ड")
    succeeds(each(namings).replace("NAME", "'{name}'"))
    expect (run_command("list").stdout + run_command("sheet M1 radio").stdout).contains(name)
  })
}
