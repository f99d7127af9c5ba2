// The command line.
import cli
import rules/names { Name, NewName }
import rules/slots { Banks, Positive, Slot }

// Keeps a feeder layout for each machine and product. A slot is written BANK:SLOT, such as 2:7.
pub data Options {
  data: cli.File?,  // the folder that holds the layouts (default: ./data)
  command: Command,
}

pub Options is cli.Cli { data as "--data FOLDER", command as "COMMAND" }

pub type Command =
  // start an empty layout
  | create(machine: NewName, product: NewName, Create)
  // put a reel in a slot
  | assign(machine: Name, product: Name, slot: Slot, reel: NewName, Assign)
  // move the feeder in FROM, to start at TO
  | move(machine: Name, product: Name, from: Slot, to: Slot)
  // have the feeders in two slots trade places
  | swap(machine: Name, product: Name, slot1: Slot, slot2: Slot)
  // take a feeder out
  | remove(machine: Name, product: Name, slot: Slot)
  // copy a layout to a sister machine
  | copy_to(machine: Name, product: Name, sister: NewName, CopyTo)
  // give a layout just the feeders in a CSV file, or with - in standard input
  | load(machine: Name, product: Name, file: cli.FileOrDash, Load)
  // delete a layout
  | delete(machine: Name, product: Name, Delete)
  // print the setup sheet
  | sheet(machine: Name, product: Name)
  // print the steps that change a machine over from one product to another
  | changeover(machine: Name, from: Name, to: Name)
  // print a layout as CSV
  | export(machine: Name, product: Name)
  // list the layouts
  | list

pub Command is cli.Cli { copy_to as "copy" }

pub data Create {
  banks: BankSizes,  // how many slots each of the machine's banks has, such as 20,20,12
}

pub data Assign {
  double: Bool,  // use a double-width feeder, which also takes the next slot
}

pub data CopyTo {
  replace: Bool,  // overwrite the sister's layout for this product
}

pub data Load {
  replace: Bool,  // load it even if the layout has feeders
  preview: Bool,  // check the file and print what would change, but save nothing
}

pub data Delete {
  force: Bool,  // delete it even if it has feeders
}

pub Create is cli.Cli { banks as "--banks SIZES" }

// Fails if a command line that cli has accepted gives --banks more than once, since cli keeps only
// the last. It can't refuse the repeats of just one option, and its help would invite a List's.
pub fn check_banks_given_once() {
  var count = 0
  for argument in Env.args() {
    if argument == "--" { break }
    if argument == "--banks" or argument.starts_with("--banks=") { count += 1 }
  }

  if count > 1 {
    fail cli.invalid(
      "feeders",
      "--banks can only be given once, with a size for each bank, as in --banks 8,4",
    )
  }
}

pub data BankSizes { sizes: Banks }

pub BankSizes is Shown {
  fn text(self) -> Text { slots.banks_text(@sizes) }
}

pub BankSizes is FromText {
  misfit = "must be each bank's number of slots, such as 20,20,12"

  fn read(text: Str) -> BankSizes? {
    var sizes = List<Positive>()
    for digits in text.split(',') { sizes.push(try slots.read_positive(digits)) }
    BankSizes { sizes: try Banks.of(sizes) }
  }
}
