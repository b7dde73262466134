// Starting the ledger, what's saved in it, and what happens if it's lost or damaged.
import server/scenarios { CommandResult, read_file, run_command, write_file }
import ../samples
import ./scenes {
  asked_nothing_in, folder_files, has_redirect, import_rows, lose, read_ledger, refused, too_early,
  with_new_ledger, with_portfolio,
}

test "a ledger is never started by accident, or over another" with scenarios {
  with_portfolio(() => {
    no_ledger = "there's no ledger here. Name its folder with --folder, or start one with init"
    expect run_command("--folder other publish first") == refused(no_ledger)
    expect run_command("--folder . publish first") == refused(no_ledger)
    expect run_command("init") == refused("this folder already has a ledger")
    expect run_command("init --folder other") == CommandResult {}
    expect run_command("publish first --folder other").exit_code == 0
  })
}

test "a lost ledger isn't replaced by an empty one" with scenarios {
  with_portfolio(() => {
    lose("ledger.json")
    expect read_file("links/ledger.json") is none
    expect run_command("init") == refused(
      "this folder has tables but no ledger. Restore ledger.json from a backup, "
        + "or move the tables away to start afresh"
    )
    expect read_file("links/ledger.json") is none
  })
}

test "no address is reused while any file shows that the folder was in use" with scenarios {
  kept = each(folder_files)
  lost = folder_files.filter(name => name != kept and each(true, false))
  with_portfolio(() => {
    for name in lost { lose(name) }
    write_file("other", samples.listing_text(["Sea,dawn,e,09:00:00", "Sea,dawn,a"]))
    for command in ["publish other", "init", "publish other"] { _ = run_command(command) }
    expect read_file("links/addresses.csv")?.contains("/sea/dawn/,/sea/,Sea,dawn,,e") != true
  })
}

fn add_imports(saved: Str, members: Str) -> Text {
  saved.replace(`"answers": {}`, "\"answers\": \{}, \"imports\": \{{members}}")
}

test "the ledger says nothing of imports until there's one" with scenarios {
  with_portfolio(() => {
    saved = read_ledger()
    expect not saved.contains("imports")
    write_file(
      "links/ledger.json",
      add_imports(saved, `"addresses": ["/old"], "targets": {"/old/": {"photo": 1}}`),
    )
    expect run_command("publish first").exit_code == 0
    expect has_redirect("/old,301,/sea/dusk/") and read_ledger().contains("imports")
  })
}

test "the ledger has its last questions only while a picture is uncertain" with scenarios {
  with_portfolio(() => {
    expect not read_ledger().contains("last_asked")
    expect run_command("publish edited").exit_code == 1
    expect read_ledger().contains("last_asked")
    if each(true, false) {
      expect run_command("settle f=/sea/dusk/").exit_code == 0
      expect run_command("publish edited").exit_code == 0
    } else {
      expect run_command("publish first").exit_code == 0
    }

    expect not read_ledger().contains("last_asked")
  })
}

test "a ledger's last questions are saved again as they were, whatever they lack" with scenarios {
  answers = each("", `"f000000000000000":"lapsed"`, `"f000000000000000":"awaited"`)
  asked = each("", `,"last_asked":{}`)
  clear = each("", `,"last_clear":["f000000000000000"]`)
  saved = `{"catalog":{"photos":[],"pictures":{}},"addresses":{"owners":{},"last_shown":{}},`
    + "\"galleries\":\{},\"answers\":\{{answers}}{asked}{clear}}"
  with_new_ledger(() => {
    write_file("links/ledger.json", saved)
    expect import_rows("") == CommandResult { stdout: "0 imported, 0 unchanged\n" }
    expect read_ledger().words().list().join("") == saved

    write_file("links/uncertain.csv", "question,about,candidate,evidence\n")
    is_too_early = answers.contains("awaited") and (asked == "" or clear == "")
    outcome = run_command("settle /sea/=likeliest")
    expect outcome == if is_too_early { too_early() } else { asked_nothing_in("/sea/") }
  })
}

test "null is read as no last questions" with scenarios {
  with_portfolio(() => {
    saved = read_ledger()
    nulls = `"last_asked": null, "last_clear": null, "answers"`
    write_file("links/ledger.json", saved.replace(`"answers"`, nulls))
    expect import_rows("").exit_code == 0 and read_ledger() == saved
  })
}

test "a damaged ledger is left as it is" with scenarios {
  with_portfolio(() => {
    saved = read_ledger()
    damaged: Text = each(
      "",
      "\{}",
      `{"catalog":{},"addresses":{}}`,
      `{"catalog":`,
      saved.replace(`"/sea/dusk/": 1`, `"/sea/dusk/": 2`),
      saved.replace(`"/sea/dusk/": 1`, `"/sea/dusk/": 0`),
      saved.replace(`"/sea/dusk/": 1`, `"/dusk/": 1`),
      saved.replace(`"/sea/dusk/": 1`, `"/sea/dusk/1.html": 1`),
      saved.replace(`"/sea/dusk/": "b`, `"/sea/dusk/": "a`),
      saved.replace(`"/sea/dusk/": "b`, `"/sea/noon/": "c`),
      saved.replace(`"/sea/": {`, `"/sea/noon/": {`),
      saved.replace(`"b000000000000000": 1`, `"b000000000000000": 2`),
      saved.replace(`"photo": 1`, `"photo": 2`),
      saved.replace(`"departed": []`, `"departed": [{"photo": 2}]`),
      saved.replace(`"answers": {}`, `"answers": {"f000000000000000": {"same_as": 2}}`),
      saved.replace(`"answers"`, `"last_asked": {"/sea/": {"f000000000000000": 2}}, "answers"`),
      add_imports(saved, `"addresses": ["/old"], "targets": {"/old/": {"photo": 2}}`),
      saved.replace(`"answers"`, `"imports": null, "answers"`),
      add_imports(saved, `"addresses": [], "targets": {"/old": "gone"}`),
      add_imports(saved, `"addresses": ["/old"], "targets": {}`),
    )

    write_file("links/ledger.json", damaged)
    outcome = run_command("publish first")
    expect outcome.exit_code == 2 and outcome.stderr.contains("ledger.json is damaged")
    expect read_file("links/ledger.json") == damaged
  })
}
