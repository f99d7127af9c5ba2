// Commands that run at the same time act as if they took turns.
import server/scenarios { check_concurrent, write_file }
import ../main { on_new_machine }
import ./helpers/checkpoints { next_checkpoint }
import ./helpers/commands {
  Write, radio_export, reads, succeeds, with_crowded_radio, with_radio, with_three_feeders,
}

test "two changes at once act as if one ran after the other" (first: Write, second: Write)
    with scenarios {
  set_time_limit(240s)
  with_three_feeders(() => check_concurrent(first.arguments, second.arguments, reads: reads))
}

test "a sheet that's printed during a change shows all of it or none" (write: Write)
    with scenarios {
  with_three_feeders(() => {
    if each(false, true) {
      check_concurrent(write.arguments, "sheet M1 radio", reads: reads)
    } else {
      check_concurrent("sheet M1 radio", write.arguments, reads: reads)
    }
  })
}

test "a load doesn't replace unasked a feeder that's put in at the same time" with scenarios {
  with_radio(() => {
    succeeds("create M2 radio --banks 4,4")
    write_file("other.csv", radio_export)
    load = "load M2 radio revision.csv"
    other = each("assign M2 radio 2:4 U1", "load M2 radio other.csv")
    check_concurrent(load, other, reads: reads)
  })
}

test "a swap takes turns with a change to its feeders, or to the slot that it needs"
    with scenarios {
  with_crowded_radio(() => {
    other = each("assign M1 radio 1:6 U1", "remove M1 radio 2:1", "swap M1 radio 1:5 1:1")
    check_concurrent("swap M1 radio 1:5 2:2", other, reads: reads)
  })
}

test "two engineers can't bring in look-alike names at once" with scenarios {
  with_radio(() => check_concurrent("copy M1 radio M2", "create m2 clock --banks 4", reads: reads))
}

test "two engineers can start a new folder at once" with scenarios {
  on_new_machine(
    () => check_concurrent("create M1 radio --banks 4", "create M2 radio --banks 8", reads: reads)
  )
}

test "a list during a folder's first change finds no journal, or the layout" with scenarios {
  on_new_machine(() => {
    (first, second) = each(("list", Write.create.arguments), (Write.create.arguments, "list"))
    check_concurrent(first, second, reads: reads)
  })
}

test "a change or a sheet during a checkpoint acts as if it had waited" with scenarios {
  with_radio(() => {
    command = next_checkpoint(1)
    other = each("assign M1 radio 2:1 U1", "sheet M2 radio")
    if each(false, true) {
      check_concurrent(command, other, reads: reads)
    } else {
      check_concurrent(other, command, reads: reads)
    }
  })
}
