// A plain model of the commands, which tests/against_model.tests compares the program with. It's
// written from SPEC.md, README.md and NOTES.md, and shares no code with the program.
pub type Machine = m1 | m2
pub type Product = radio | clock
pub data Key { machine: Machine, product: Product }

// A machine has six slots in two banks, which the model keeps as one row of cells.
pub type Cell = Int where 0 <= it < 6

pub table Shape | banks: Str | first_bank: Int {
  even          | "3,3"      | 3
  uneven        | "1,5"      | 1
}

// Which name is typed in the other case than the one that it last came in with.
pub type Slip = in_neither | in_machine | in_product

pub type Step =
  | create(Key, Shape, Slip)
  | assign(Key, Cell, is_double: Bool)
  | move(Key, from: Cell, to: Cell)
  | swap(Key, Cell, Cell)
  | remove(Key, Cell)
  | copy_to(Key, sister: Machine, replace: Bool, slips: Bool)
  | delete(Key, force: Bool)
  | load(Key, List<FileRow>, replace: Bool)

// A loaded reel is named after its row, so that layouts come to have reels in common.
pub data FileRow { cell: Cell, is_double: Bool }

// Each cell has the reel whose feeder is in it, or is "". No two of its reels have the same name.
pub type Row = List<Text>

pub data Plan { shape: Shape, row: Row }

pub data Model {
  plans: Map<Key, Plan> = Map(),
  in_capitals: Set<Text> = Set(),  // the machines and products that last came in that way
}

pub const keys: List<Key> = [
  Key { machine: :m1, product: :clock },
  Key { machine: :m1, product: :radio },
  Key { machine: :m2, product: :clock },
  Key { machine: :m2, product: :radio },
]

fn Model.spelled(self, name: Str, slips: Bool) -> Text {
  if @in_capitals.has(name) != slips { name.upper_ascii() } else { name }
}

pub fn Model.words(self, key: Key, slip: Slip = :in_neither) -> Text {
  machine = @spelled(key.machine.name, slip is :in_machine)
  "{machine} {@spelled(key.product.name, slip is :in_product)}"
}

fn Shape.slot_name(self, cell: Int) -> Text {
  if cell < @first_bank { "1:{cell + 1}" } else { "2:{cell - @first_bank + 1}" }
}

// The command line for a step. An assignment loads `reel`.
pub fn Model.arguments(self, step: Step, reel: Str) -> Text {
  match step {
    :create(key, shape, slip) => "create {@words(key, slip)} --banks {shape.banks}"
    :assign(key, cell, is_double) =>
      "assign {@words(key)} {@slot_name(key, cell)} {reel} {flag("--double", is_double)}"
    :move(key, from, to) => "move {@words(key)} {@slot_name(key, from)} {@slot_name(key, to)}"
    :swap(key, a, b) => "swap {@words(key)} {@slot_name(key, a)} {@slot_name(key, b)}"
    :remove(key, cell) => "remove {@words(key)} {@slot_name(key, cell)}"
    :copy_to(key, sister, replace, slips) =>
      "copy {@words(key)} {@spelled(sister.name, slips)} {flag("--replace", replace)}"
    :delete(key, force) => "delete {@words(key)} {flag("--force", force)}"
    :load(key, _, replace) => "load {@words(key)} - {flag("--replace", replace)}"
  }
}

// The standard input for a step.
pub fn Model.input(self, step: Step) -> Text {
  :load(key, rows, _) = step else return ""
  var file = "Bank,Slot,Feeder,Reel\n"
  for at, row in rows {
    slot = @slot_name(key, row.cell).replace(":", ",")
    file.add("{slot},{if row.is_double { "double" } else { "single" }},L{at}\n")
  }

  file
}

// The numbers of the rows that a step has to report as bad.
pub fn Model.bad_rows(self, step: Step) -> List<Int> {
  :load(key, rows, _) = step else return []
  (@plans.get(key) else return []).shape.filled(rows).1
}

// Assigns each row in turn. Returns what the good ones make, and the numbers of the others.
fn Shape.filled(self, rows: [FileRow]) -> (Plan, List<Int>) {
  var plan = Plan { shape: self, row: List.filled(6, "") }, bad = List<Int>()
  for at, row in rows {
    match plan.with_reel("L{at}", row.cell, if row.is_double { 2 } else { 1 }) {
      some(next) => plan = copy next
      none => bad.push(at + 2)
    }
  }

  (plan, bad)
}

fn Model.slot_name(self, key: Key, cell: Cell) -> Text {
  (@plans.get(key)?.shape else :even).slot_name(cell)
}

fn flag(name: Str, is_set: Bool) -> Text {
  if is_set { name } else { "" }
}

// Returns none if the step has to be refused.
pub fn Model.after(self, step: Step, reel: Str) -> Model? {
  match step {
    :create(key, shape, slip) => {
      respelled = try @respelled(key.machine.name, slip is :in_machine)
      named = try respelled.respelled(key.product.name, slip is :in_product)
      named.with_new(key, Plan { shape, row: List.filled(6, "") }, replace: false)
    }
    :assign(key, cell, is_double) => @with_plan(
      key,
      try (try @plans.get(key)).with_reel(reel, cell, if is_double { 2 } else { 1 }),
    )
    :move(key, from, to) => {
      plan = try @plans.get(key)
      moved = plan.row[from]
      rest = try plan.without_reel_in(from)
      @with_plan(key, try rest.with_reel(moved, to, plan.row.count(other => other == moved)))
    }
    :swap(key, a, b) => @with_plan(key, try (try @plans.get(key)).swapped(a, b))
    :remove(key, cell) => @with_plan(key, try (try @plans.get(key)).without_reel_in(cell))
    :copy_to(key, sister, replace, slips) => {
      if sister == key.machine { return none }
      named = try @respelled(sister.name, slips)
      named.with_new(Key { ..key, machine: sister }, try @plans.get(key), replace)
    }
    :delete(key, force) => {
      if (try @plans.get(key)).feeder_count() > 0 and not force { return none }
      var plans = copy @plans
      plans.retain((other, _) => other != key)
      Model { ..self, plans }
    }
    :load(key, rows, replace) => {
      had = try @plans.get(key)
      (plan, bad) = had.shape.filled(rows)
      if not bad.is_empty() or (had.feeder_count() > 0 and not replace) { return none }
      @with_plan(key, plan)
    }
  }
}

// A name can only come in with another spelling while no layout has it.
fn Model.respelled(self, name: Str, slips: Bool) -> Model? {
  if not slips { return self }
  if @plans.any((key, _) => key.machine.name == name or key.product.name == name) { return none }
  var in_capitals = copy @in_capitals
  if not in_capitals.add(name) { in_capitals.retain(other => other != name) }
  Model { ..self, in_capitals }
}

fn Model.with_new(self, key: Key, plan: Plan, replace: Bool) -> Model? {
  if @plans.has(key) and not replace { return none }
  if @plans.any((other, had) => other.machine == key.machine and had.shape != plan.shape) {
    return none
  }

  @with_plan(key, plan)
}

fn Model.with_plan(self, key: Key, plan: Plan) -> Model {
  var plans = copy @plans
  plans[key] = plan
  Model { ..self, plans }
}

fn Plan.with_reel(self, reel: Str, first: Cell, width: Int) -> Plan? {
  bank_end = if first < @shape.first_bank { @shape.first_bank } else { 6 }
  var row = copy @row
  for cell in first..first + width {
    if cell >= bank_end or row[cell] != "" { return none }
    row[cell] = reel
  }

  Plan { shape: @shape, row }
}

fn Plan.without_reel_in(self, cell: Cell) -> Plan? {
  if @row[cell] == "" { return none }
  Plan { shape: @shape, row: @row.map(reel => if reel == @row[cell] { "" } else { reel }) }
}

// Takes both feeders off, and puts each back where the other one started.
fn Plan.swapped(self, a: Cell, b: Cell) -> Plan? {
  var plan = try (try @without_reel_in(a)).without_reel_in(b)
  for (reel, other) in [(@row[a], @row[b]), (@row[b], @row[a])] {
    start = Cell.of(@row.find(other) else -1) else panic("the reel is in the row")
    plan = try plan.with_reel(reel, start, @row.count(held => held == reel))
  }

  plan
}

fn Plan.feeder_count(self) -> Int { Set.of(@row.filter(reel => reel != "")).size }

// The rows that `list` should show, with one space between columns.
pub fn Model.listed(self) -> List<Text> {
  @plans.map((key, plan) => "{@words(key)} {plan.shape.banks} {plan.feeder_count()}").sorted()
}

// Reads a sheet back, as the operator would load it.
pub fn loaded_from(sheet: Str, shape: Shape) -> Row {
  var row = List<Text>()
  for line in sheet.lines()[3..] {
    words = line.words().list()
    (first, last) = words[1].cut('-')
    expect shape.slot_name(row.size) == "{words[0]}:{first}"
    count =
      ((last else first).to_int() else panic("a slot")) - (first.to_int() else panic("a slot")) + 1
    if words[2] != "empty" {
      expect words[2] == if count == 2 { "double" } else { "single" }
    }

    row.grow_by(count, if words[2] == "empty" { "" } else { words[3] })
  }

  row
}

pub fn Plan.exported(self) -> Text {
  var file = "Bank,Slot,Feeder,Reel\n"
  for cell, reel in @row {
    if reel == "" or @row.find(reel) != cell { continue }
    width = if @row.count(other => other == reel) == 2 { "double" } else { "single" }
    file.add("{@shape.slot_name(cell).replace(":", ",")},{width},{reel}\n")
  }

  file
}

// Follows a printed changeover, as the operator would.
pub fn Plan.following(self, changeover: Str) -> Plan {
  var plan = copy self, staying = @feeder_count()
  lines = changeover.lines()
  for line in lines[3..lines.size - 2] {
    [step, bank, slots, feeder, reel, ..] = line.words().list() else panic("a step")
    cell = Cell.of(
      List.filled_by(6, at => @shape.slot_name(at)).find("{bank}:{slots.cut('-').0}") else -1
    ) else panic("a slot")
    if step == "off" {
      expect plan.row[cell] == reel
      plan = plan.without_reel_in(cell) else panic("the slot has a reel")
      staying -= 1
    } else {
      plan = plan.with_reel(reel, cell, if feeder == "double" { 2 } else { 1 })
        else panic("the feeder has no room")
    }
  }

  expect lines.last() == "Feeders that stay: {staying}"
  plan
}
