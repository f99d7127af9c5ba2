// The expectations, layouts and commands that tests of several subjects share.
import server/scenarios { CommandResult, run_command, write_file }
import ../../main { on_new_machine }

pub fn succeeds(arguments: Str) { expect run_command(arguments) == CommandResult {} }

pub fn is_refused(arguments: Str, message: Str) {
  expect run_command(arguments) == CommandResult { exit_code: 1, stderr: "feeders: {message}\n" }
}

// The first change in a folder says that it has started a journal there.
pub fn starts_journal(arguments: Str, folder: Str = "data") {
  note = "journal: layouts wasn't in {folder}, so a new empty one was created there\n"
  expect run_command(arguments) == CommandResult { stderr: note }
}

pub fn finds_no_journal(arguments: Str, folder: Str) {
  advice = "Check the folder, or use create, which starts a journal"
  message = "feeders: there's no journal in {folder}. {advice}\n"
  expect run_command(arguments) == CommandResult { exit_code: 3, stderr: message }
}

pub fn finds_damage(arguments: Str) {
  outcome = run_command(arguments)
  expect outcome.exit_code == 3 and outcome.stderr.contains("the journal is damaged")
}

pub const header = "Bank,Slot,Feeder,Reel\n"

// This keeps one of the radio's feeders, moves the other and adds two.
pub const revision =
  "Bank,Slot,Feeder,Reel\n1,1,single,R1\n1,2,single,C1\n1,3,double,J4\n2,2,single,C2\n"

pub fn write_revision() { write_file("revision.csv", revision) }

// Runs a test's commands on a machine where M1 has a radio layout with two feeders.
pub fn with_radio(scene: fn()) {
  on_new_machine(() => {
    starts_journal("create M1 radio --banks 4,4")
    succeeds("assign M1 radio 1:1 R1")
    succeeds("assign M1 radio 1:2 J4 --double")
    write_revision()
    scene()
  })
}

pub const radio_sheet = """
  Setup sheet for radio on M1

  Bank  Slots  Feeder  Reel
  1     1      single  R1
  1     2-3    double  J4
  1     4      empty
  2     1-4    empty

  """

pub const radio_export = "Bank,Slot,Feeder,Reel\n1,1,single,R1\n1,2,double,J4\n"

// As `with_radio`, and with a third feeder, so that every Write is accepted.
pub fn with_three_feeders(scene: fn()) {
  with_radio(() => {
    succeeds("assign M1 radio 2:4 U2")
    scene()
  })
}

// Runs a test's commands where M1 has a radio layout in which just 1:6 and 1:7 are empty.
pub fn with_crowded_radio(scene: fn()) {
  on_new_machine(() => {
    starts_journal("create M1 radio --banks 8,4")
    input = header
      + "1,1,single,10k\n1,2,single,LED-red\n1,3,double,USB-C\n1,5,single,100n\n1,8,single,1uF\n"
      + "2,1,double,HDMI\n2,3,double,SD\n"
    expect run_command("load M1 radio -", input) == CommandResult {}
    scene()
  })
}

// One of each kind of change. Several of them compete for a slot or for a layout.
pub table Write | arguments: Str                         | is_refused_if_repeated: Bool {
  create        | "create M2 radio --banks 4,4"          | true
  assign        | "assign M1 radio 2:1 U1 --double"      | true
  move          | "move M1 radio 1:2 2:2"                | true
  swap          | "swap M1 radio 1:1 2:4"                | false
  remove        | "remove M1 radio 1:3"                  | true
  copy_to       | "copy M1 radio M2"                     | true
  delete        | "delete M1 radio --force"              | true
  load          | "load M1 radio revision.csv --replace" | false
}

pub const reads: List<Text> = ["list", "sheet M1 radio", "sheet M2 radio"]

pub const other_reads: List<Text> = [
  "export M1 radio",
  "changeover M1 radio radio",
  "load M1 radio revision.csv --preview",
]
