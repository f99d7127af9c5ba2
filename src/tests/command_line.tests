// Which command lines are malformed, and which options may be repeated.
import server/scenarios { CommandResult, main_host, run_command }
import ../main { on_new_machine }
import ./helpers/commands { finds_no_journal, succeeds, with_radio }

test "a malformed command line exits with 2" with scenarios {
  with_radio(() => {
    for arguments in [
      "create M2 radio",
      "create M2 radio --banks 4,0",
      "create M2 radio --banks 4,",
      "create '' radio --banks 4",
      "assign M1 radio 4 X",
      "assign M1 radio 1:0 X",
      "assign M1 radio 1:4 'X\nY'",
      "swap M1 radio 1:1",
      "swap M1 radio 1 1:2",
      "swap M1 radio 1:1 1:0",
    ] {
      expect run_command(arguments).exit_code == 2
    }
  })
}

const banks_advice = "feeders: --banks can only be given once, with a size for each bank, as in --banks 8,4 (see --help)\n"

test "a second --banks doesn't drop the first" with scenarios {
  on_new_machine(() => {
    expect run_command("create M1 radio --banks 8 --banks 4")
      == CommandResult { exit_code: 2, stderr: banks_advice }
    finds_no_journal("list", "data")
  })
}

data BanksOption { sizes: TypedSizes, is_joined: Bool, follows_names: Bool }
type TypedSizes = List<TypedSize> where 1 <= it.size <= 3
type TypedSize = Int where 1 <= it <= 3

test "a machine gets every bank that's typed, or nothing is made" (options: List<BanksOption>)
    with scenarios {
  var arguments = "M1 radio", typed = List<Text>()
  for option in options {
    sizes = option.sizes.map(size => "{size}").join(",")
    written = "--banks{if option.is_joined { "=" } else { " " }}{sizes}"
    arguments = if option.follows_names { "{arguments} {written}" } else { "{written} {arguments}" }
    typed.push(sizes)
  }

  on_new_machine(() => {
    outcome = run_command("--data new create {arguments}")
    if typed is [sizes] {
      expect outcome.exit_code == 0
      expect run_command("--data new list").stdout.lines()[1].words().get(2) == sizes
    } else {
      stderr = if typed.is_empty() {
        "feeders: --banks is needed (see --help)\n"
      } else {
        banks_advice
      }

      expect outcome == CommandResult { exit_code: 2, stderr }
      expect not main_host().edit_disk(disk => disk.is_folder("new"))
    }
  })
}

test "every option but --banks may be repeated" with scenarios {
  with_radio(() => {
    succeeds("--data other --data data assign M1 radio 2:1 U1 --double --double")
    succeeds("load M1 radio revision.csv --replace --replace")
    succeeds("--data data create M2 radio --banks 4 --data data")
    succeeds("create --banks 4 -- --banks --banks=8")  // These two are names.
  })
}
