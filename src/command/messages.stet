// How a refusal, or trouble with the journal, is put to the engineer.
import error
import rules/floor { LayoutRefusal }
import rules/layout { SlotRefusal }
import rules/slots { banks_text }
import storage/receipt
import ./spreadsheet { FileRefusal, RowFault }

pub fn for_slot(refusal: SlotRefusal) -> Text {
  match refusal {
    :no_such_slot(slot, banks) => match banks.get(slot.bank - 1) {
      some(size) => "there's no slot {slot}: bank {slot.bank} has {size.with_noun("slot", "slots")}"
      none => "there's no slot {slot}: the machine has {banks.size.with_noun("bank", "banks")}"
    }
    :straddles_bank(slot) =>
      "a double-width feeder can't start at {slot}, the last slot of its bank"
    :taken(slot, feeder) =>
      "slot {slot} is taken by the {feeder.width.name}-width feeder with {feeder.reel}"
    :empty(slot) => "slot {slot} is empty"
    :same_feeder(feeder) => "both slots name the feeder with {feeder.reel}, so name another"
    :would_share(slot) => "after the swap, both feeders would take up slot {slot}"
  }
}

pub fn for_layout(refusal: LayoutRefusal) -> Text {
  match refusal {
    :no_such_layout(id) => "{id.machine} has no layout for {id.product}"
    :already_exists(id) => "{id.machine} already has a layout for {id.product}"
    :other_banks(machine, has, wanted) =>
      "{machine} has banks of {banks_text(has)} slots, not {banks_text(wanted)}"
    :copy_onto_itself(id) => "the layout is already on {id.machine}, so name another machine"
    :has_feeders(id) =>
      "the layout for {id.product} on {id.machine} still has feeders, so it takes --force"
    :would_replace_feeders(id) =>
      "the layout for {id.product} on {id.machine} already has feeders, so it takes --replace"
    :machine_looks_like(typed, in_use) =>
      "{typed} looks like the machine {in_use}, so use that spelling"
    :product_looks_like(typed, in_use) =>
      "{typed} looks like the product {in_use}, so use that spelling"
  }
}

// Returns a line for each thing that's wrong.
pub fn for_file(refusal: FileRefusal) -> List<Text> {
  match refusal {
    :empty => ["the file is empty"]
    :not_utf8 => ["the file isn't UTF-8, so save it as CSV UTF-8"]
    :open_quote(row) => ["a quote in row {row} is left open"]
    :lacks(column) => ["the file's first row has no {column.heading} column"]
    :repeats(column) => ["the file's first row repeats the {column.heading} column"]
    :bad_rows(rows) => rows.map(row => "row {row.number}: {for_row(row.fault)}")
  }
}

fn for_row(fault: RowFault) -> Text {
  match fault {
    :not_csv(kind) => "{kind.message()}"
    :past_header =>
      "there's text past the header's last column. If a name has a comma, put it in quotes"
    :missing(column) => "{column.heading} is missing"
    :malformed(column) => "{column.heading} {column.rule}"
    :refused(refusal, none) => for_slot(refusal)
    :refused(refusal, some(earlier)) => "{for_slot(refusal)}, from row {earlier}"
  }
}

pub fn for_doubt(cause: error.Error) -> Text {
  "the change may or may not be saved, so check the sheet: {cause.operator_message()}"
}

pub fn for_no_journal(folder: Path) -> Text {
  "there's no journal in {folder}. Check the folder, or use create, which starts a journal"
}

pub fn for_replaced(folder: Path) -> Text {
  "{folder} was moved or replaced while the command ran, so it wasn't carried out. Run it again"
}

const after_damage = "Restore a backup, or see Damage in README.md"

pub fn for_damage(folder: Path) -> Text {
  "the journal is damaged, and finished changes are missing from {folder}. {after_damage}"
}

pub fn for_unreadable_receipt(folder: Path) -> Text {
  "the journal is damaged, and without {folder}/{receipt.file_name} it can't tell whether "
    + "finished changes are missing. {after_damage}"
}
