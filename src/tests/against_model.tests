// Every command is compared with the plain model in model.tests.
import random
import server/scenarios { power_loss, run_command }
import ../main { on_new_machine }
import ../model { FileRow, Key, Machine, Model, Plan, Slip, Step }
import ./helpers/checkpoints { force_checkpoint }
import ./helpers/commands { starts_journal, succeeds }

type Event = command(Step) | checkpoint | power_cut

// Runs these events on the program and on the model, from where both machines have a radio layout.
// Returns each command's name with its exit code, as in "move 1".
fn compare_with_model(events: [Event]) -> Set<Text> {
  var outcomes = Set<Text>()
  on_new_machine(() => {
    starts_journal("create m1 radio --banks 3,3")
    succeeds("create m2 radio --banks 3,3")
    var expected = Model {}
    for machine in Machine.all {
      expected.plans[Key { machine, product: :radio }] = Plan {
        shape: :even,
        row: List.filled(6, ""),
      }
    }

    for index, event in events {
      match event {
        :command(step) => {
          arguments = expected.arguments(step, "R{index}")
          next = expected.after(step, "R{index}")
          previews(expected, step)
          exit_code = run_command(arguments, expected.input(step)).exit_code
          expect exit_code == if next is none { 1 } else { 0 }
          outcomes.add("{arguments.cut(' ').0} {exit_code}")
          if next is some(changed) { expected = copy changed }
        }
        :checkpoint => force_checkpoint()
        :power_cut => power_loss()
      }

      shows(expected)
    }
  })

  outcomes
}

fn shows(expected: Model) {
  listed = run_command("list")
  expect listed.exit_code == 0
  expect listed.stdout.lines()[1..].map(line => line.words().list().join(" ")) == expected.listed()
  for key, plan in expected.plans {
    expect model.loaded_from(run_command("sheet {expected.words(key)}").stdout, plan.shape)
      == plan.row
    expect run_command("export {expected.words(key)}").stdout == plan.exported()

    other = Key { ..key, product: if key.product is :radio { :clock } else { :radio } }
    if expected.plans.get(other) is some(wanted) {
      printed =
        run_command("changeover {expected.words(key)} {expected.words(other).cut(' ').1 else ""}")
      expect plan.following(printed.stdout) == wanted
    }
  }
}

// Expects a load's preview to name the bad rows, or else to lead to what the load would leave.
fn previews(expected: Model, step: Step) {
  :load(key, rows, _) = step else return
  outcome = run_command("load {expected.words(key)} - --preview", expected.input(step))
  if expected.after(:load(key, rows, true), "") is some(next) {
    expect outcome.exit_code == 0
    expect expected.plans[key].following(outcome.stdout) == next.plans[key]
  } else {
    expect outcome.exit_code == 1 and outcome.stdout == ""
    expect outcome.stderr.lines()
        .filter_map(line => (try line.strip_prefix("feeders: row ")).cut(':').0.to_int())
      == expected.bad_rows(step)
  }
}

test "the exit codes, the list and the sheets match a plain model" (events: List<Event>)
    with scenarios {
  set_time_limit(120s)
  _ = compare_with_model(events)
}

// Generated lists are short, and delete a layout about as often as they load a reel. These events
// lean toward reels, so that layouts fill up before they're copied, checkpointed or deleted.
fn draw_event(edit rng: random.Rng) -> Event {
  key = model.keys[rng.below(4)]
  cell = rng.below(6)
  flag = rng.below(2) == 0
  slip = if rng.below(4) == 0 { Slip.all[rng.below(3)] } else { Slip.in_neither }
  match rng.below(36) {
    0..=6 => :command(:assign(key, cell, flag))
    7..=11 => :command(:move(key, cell, rng.below(6)))
    12..=13 => :command(:remove(key, cell))
    14..=15 => :command(:create(key, if cell == 0 { :uneven } else { :even }, slip))
    16..=19 => :command(:copy_to(key, Machine.all[rng.below(2)], flag, slip is :in_machine))
    20..=21 => :command(:delete(key, flag))
    22..=25 => {
      rows = List.filled_by(rng.below(5), _ => FileRow {
        cell: rng.below(6),
        is_double: rng.below(3) == 0,
      })

      :command(:load(key, rows, flag))
    }
    26..=33 => :command(:swap(key, cell, rng.below(6)))
    34 => :checkpoint
    else => :power_cut
  }
}

test "long runs, in which every command is both accepted and refused, match a plain model"
    with scenarios {
  run_as_written()
  set_time_limit(120s)
  var rng = random.new(each(1, 2, 3, 4))
  outcomes = compare_with_model(List.filled_by(520, _ => draw_event(edit rng)))
  for name in ["create", "assign", "move", "swap", "remove", "copy", "delete", "load"] {
    expect outcomes.has("{name} 0") and outcomes.has("{name} 1")
  }
}

// Random runs seldom have two feeders to swap, so this tries each pair of slots in several layouts.
test "every swap in a layout that's nearly full matches a plain model" with scenarios {
  run_as_written()
  key = Key { machine: :m1, product: :radio }
  var rows = List<FileRow>()
  for bank in 0..2 {
    // Each letter is a cell: s for a single-width feeder, d for a double-width one's first.
    for at, letter in each("sd-", "d-s", "ss-", "-d-").bytes {
      if letter != '-' {
        rows.push(FileRow { cell: 3 * bank + at, is_double: letter == 'd' })
      }
    }
  }

  var events = List<Event>()
  for a in 0..6 {
    for b in 0..6 {
      events += [:command(:load(key, rows, true)), :command(:swap(key, a, b))]
    }
  }

  expect compare_with_model(events) == Set.of(["load 0", "swap 0", "swap 1"])
}
