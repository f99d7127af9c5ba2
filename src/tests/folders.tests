// Where the journal is kept, and what a command does in a folder that has none.
import server/scenarios { main_host, remove_file, run_command, write_file }
import ../main { on_new_machine }
import ./helpers/commands {
  Write, finds_no_journal, other_reads, radio_sheet, reads, starts_journal, with_radio,
  write_revision,
}

test "each folder has its own layouts" with scenarios {
  with_radio(() => {
    finds_no_journal("--data other assign M1 radio 1:4 X", "other")
    starts_journal("--data other create M1 radio --banks 9", "other")
    expect run_command("sheet M1 radio").stdout == radio_sheet
  })
}

test "the wrong folder isn't taken for an empty factory" with scenarios {
  with_radio(() => {
    finds_no_journal("list --data nowhere", "nowhere")
    write_file("share/notice.txt", "This folder has no journal.\n")
    finds_no_journal("sheet M1 radio --data share", "share")
  })
}

test "a journal's file that's named in place of its folder isn't taken for an empty floor"
    with scenarios {
  with_radio(() => {
    outcome = run_command("--data data/layouts.0 list")
    expect outcome.exit_code == 3 and outcome.stdout == ""
  })
}

test "no command answers from a folder that it can't look in" with scenarios {
  with_radio(() => {
    write_file("notes.txt", "")
    main_host().edit_disk(disk => { disk.denied = ["data"] })
    folder = each("notes.txt", "notes.txt/", "notes.txt/below", "data")
    for arguments in reads + other_reads + Write.all.map(write => "{write.arguments}") {
      outcome = run_command("--data {folder} {arguments}")
      expect outcome.exit_code == 3 and outcome.stdout == ""
    }
  })
}

test "where there's no journal, only create makes anything or answers" with scenarios {
  on_new_machine(() => {
    (option, folder) = each(("", "data"), ("--data share", "share"), ("--data a/b", "a/b"))
    state = each("missing", "empty", "other files")
    write_revision()
    main_host().edit_disk(disk => disk.folders.clear())  // The machine starts with a data folder.
    if state != "missing" { write_file("{folder}/layouts.txt", "") }
    if state == "empty" { remove_file("{folder}/layouts.txt") }
    expect main_host().edit_disk(disk => disk.is_folder(folder)) == (state != "missing")

    found = main_host().edit_disk(disk => (copy disk.files, copy disk.folders))
    for arguments in reads
        + other_reads
        + Write.all.filter(write => write != :create).map(write => "{write.arguments}") {
      finds_no_journal("{option} {arguments}", folder)
      expect main_host().edit_disk(disk => (copy disk.files, copy disk.folders)) == found
    }

    starts_journal("{option} {Write.create.arguments}", folder)
  })
}
