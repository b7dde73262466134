// Ledgers that earlier versions of the program saved.
import server/scenarios { CommandResult, read_file, run_command, write_file }
import ./scenes {
  asked_nothing_in, has_redirect, lose, not_shown, publish_layout, publish_rows, publish_text,
  read_ledger, recorded, too_early, with_new_ledger, with_portfolio, write_ledger,
}

test "a question from an earlier version stays open until a former name is given" with scenarios {
  with_new_ledger(() => {
    write_ledger(
      `"photos":[{"capture":{"second":"2019-06-01 04:00:00"},"names":["a"],"galleries":["/sea/"]}],`
        + `"pictures":{"a000000000000000":0}`,
      `"/sea/rock/":0`,
      `"/sea/":{"is_live":false,"members":[{"photo":0}]}`,
      `"b000000000000000":"awaited","c000000000000000":"awaited"`,
    )

    wrong: List<Text> = ["Sea,a.jpg,b,04:00:00"]
    expect publish_rows(wrong, "--dry-run") == CommandResult {
      exit_code: 1,
      stdout: """
        question,about,candidate,evidence
        "b000000000000000","a.jpg in Sea (line 2)","/sea/rock/","same capture details and same name in the same gallery"
        0 picture pages, 0 redirects, 0 gone, 2 on hold, 1 question to settle

        """,
    }

    expect publish_rows(wrong).exit_code == 1
    expect publish_rows(["Sea,rock.jpg,c,04:00:00,a.jpg"]) == CommandResult {
      stdout: "1 picture page, 0 redirects, 0 gone, 0 on hold, 0 questions to settle\n",
    }
  })
}

test "a ledger from an earlier version remembers details from then on" with scenarios {
  with_new_ledger(() => {
    write_ledger(
      `"photos":[{"capture":{"second":"2019-06-01 04:00:00"},"names":["1"],"galleries":["/sea/"]},`
        + `{"capture":{"second":"2019-06-01 04:00:00"},"names":["2"],"galleries":["/sea/"]}],`
        + `"pictures":{"a000000000000000":0,"b000000000000000":1}`,
      `"/sea/one/":0,"/sea/two/":1`,
      `"/sea/":{"is_live":true,"members":[{"photo":0},{"photo":1}]}`,
    )

    expect publish_rows(["Sea,1.jpg as One,a,05:00:00", "Sea,2.jpg as Two,b,04:00:00"])
      == CommandResult {
        stdout: "2 picture pages, 0 redirects, 0 gone, 0 on hold, 0 questions to settle\n",
      }

    expect publish_rows(["Sea,2.jpg as One,c,04:00:00"], "--dry-run") == CommandResult {
      exit_code: 1,
      stdout: """
        question,about,candidate,evidence
        "c000000000000000","2.jpg in Sea (line 2)","/sea/two/","same capture details and same name in the same gallery"
        "c000000000000000","2.jpg in Sea (line 2)","/sea/one/","same second and another name"
        0 picture pages, 0 redirects, 0 gone, 3 on hold, 1 question to settle

        """,
    }
  })
}

test "a ledger from an earlier version needs a publication before a gallery is answered"
    with scenarios {
  (answer, needs_publishing) = each(("awaited", true), ("new", true), ("lapsed", false))
  with_new_ledger(() => {
    write_ledger(
      `"photos":[{"names":["a"],"galleries":["/sea/"]}],"pictures":{"a000000000000000":0}`,
      `"/sea/a/":0`,
      `"/sea/":{"is_live":false,"members":[{"photo":0}]}`,
      "\"b000000000000000\":\"{answer}\"",
    )

    write_file("links/uncertain.csv", "question,about,candidate,evidence\n")

    // Saving the ledger for another answer doesn't hide that.
    expect run_command("settle /sea/=gone") == recorded("")
    expect run_command("settle /sea/=new")
      == if needs_publishing { too_early() } else { asked_nothing_in("/sea/") }
    expect publish_rows(["Sea,a,c"]).exit_code == 1
    expect run_command("settle /sea/=new") == recorded("/sea/: 1 answered\n")
  })
}

test "questions that an earlier version ordered can only be answered new" with scenarios {
  with_new_ledger(() => {
    expect publish_rows(["Sea,a,a"]).exit_code == 0
    expect publish_rows(["Sea,a,b"]).exit_code == 1
    saved = read_ledger().cut_text(`"last_clear"`).0
    write_file("links/ledger.json", "{saved.trim().trim_suffix(",")}}")

    expect run_command("settle /sea/=new") == recorded("/sea/: 1 answered\n")
    expect run_command("settle /sea/=likeliest") == too_early()
    expect publish_rows(["Sea,a,c"]).exit_code == 1
    expect run_command("settle /sea/=likeliest") == recorded("/sea/: 1 answered\n")
  })
}

// Saved when there was GALLERY=new, but no likeliest. Its one picture question is open.
const ledger_without_last_clear: [u8] = embed "ledgers/without_last_clear.json"

test "a ledger from before likeliest can have a whole gallery answered new" with scenarios {
  with_new_ledger(() => {
    write_file("links/ledger.json", ledger_without_last_clear)
    write_file(
      "links/uncertain.csv",
      """
        question,about,candidate,evidence
        "bbbbbbbbbbbbbbbb","1.jpg in Sea (line 2)","/sea/rock/","no capture details to compare and same name in the same gallery"

        """,
    )
    expect run_command("settle /sea/=likeliest") == too_early()
    expect run_command("settle /sea/=new") == recorded("/sea/: 1 answered\n")
  })
}

// Saved before departures were recorded. The picture a has left Sea, Sky keeps Day as its successor
// although Best ties with it, and Old has an answer.
const ledger_without_departures: [u8] = embed "ledgers/without_departures.json"

test "an older ledger keeps its links, and counts departures from then on" with scenarios {
  with_portfolio(() => {
    write_file("links/ledger.json", ledger_without_departures)
    for table in ["addresses.csv", "redirects.csv"] { lose(table) }
    expect publish_layout("Sea:c Coast:a Hills:b Day:d Best:d").exit_code == 0
    expect publish_layout("Coast:a Hills:b Day:d Best:d").exit_code == 1
    expect read_file("links/uncertain.csv") == """
      question,about,candidate,evidence
      "/sea/","vanished gallery","/hills/","took 1 of its pictures"

      """
    expect read_file("links/redirects.csv") == """
      from,status,to
      /old/,301,/coast/
      /old/e/,410,
      /sea/,503,
      /sea/a/,301,/coast/a/
      /sea/b/,301,/hills/b/
      /sea/c/,410,
      /sky/,301,/day/
      /sky/d/,301,/day/d/

      """
  })
}

// Anna was withdrawn and the other scans renumbered. Sea and Lake each show two exports.
const ledger_without_last_shown: [u8] = embed "ledgers/without_last_shown.json"

test "an older ledger learns what was last shown, and then only clear pictures are answered"
    with scenarios {
  with_new_ledger(() => {
    write_file("links/ledger.json", ledger_without_last_shown)
    unchanged = """
      gallery,file,title,checksum,taken,former_name
      Scans,1.jpg,Ben,a2a2a2a2a2a2a2a2,,
      Scans,2.jpg,Cleo,a3a3a3a3a3a3a3a3,,
      Paris,001.jpg,Louvre,a4a4a4a4a4a4a4a4,,
      Rome,001.jpg,Forum,a5a5a5a5a5a5a5a5,,
      Rolls,r1/01.jpg,Roll 1,a6a6a6a6a6a6a6a6,,
      Rolls,r2/01.jpg,Roll 2,a7a7a7a7a7a7a7a7,,
      Rolls,h.jpg,House,a8a8a8a8a8a8a8a8,,
      Jones,07.jpg,Vows,a9a9a9a9a9a9a9a9,2019-06-01 07:00:00,
      Burst,x.jpg,One,b1b1b1b1b1b1b1b1,2019-06-01 08:00:00,
      Burst,y.jpg,Two,b2b2b2b2b2b2b2b2,2019-06-01 08:00:00,
      Hills,k1.jpg,Peak,b3b3b3b3b3b3b3b3,2019-06-01 09:00:00,
      Sea,d.jpg,Dawn,b4b4b4b4b4b4b4b4,2019-06-01 10:00:00,
      Lake,m.jpg,Mist,b6b6b6b6b6b6b6b6,2019-06-01 11:00:00,
      Sea,bw/d.jpg,Dawn in mono,b5b5b5b5b5b5b5b5,2019-06-01 10:00:00,
      Lake,bw/m.jpg,Mist,b7b7b7b7b7b7b7b7,2019-06-01 11:00:00,

      """
    expect publish_text(unchanged) == CommandResult {
      stdout: "15 picture pages, 0 redirects, 2 gone, 0 on hold, 0 questions to settle\n",
    }

    exported = """
      gallery,file,title,checksum,taken,former_name
      Scans,1.jpg,Ben,c1c1c1c1c1c1c1c1,,
      Scans,2.jpg,Cleo,c2c2c2c2c2c2c2c2,,
      Paris,paris-001.jpg,Louvre,c3c3c3c3c3c3c3c3,,001.jpg
      Rome,rome-001.jpg,Forum,c4c4c4c4c4c4c4c4,,001.jpg
      Rolls,r1/01.jpg,Roll 1,a6a6a6a6a6a6a6a6,,
      Rolls,r2/01.jpg,Roll 2,c5c5c5c5c5c5c5c5,,
      Rolls,h.jpg,House,a8a8a8a8a8a8a8a8,,
      Rolls,b/h.jpg,Hut,c6c6c6c6c6c6c6c6,,
      Jones,07.jpg,Vows,c7c7c7c7c7c7c7c7,2019-06-01 06:00:00,
      Burst,p.jpg,One,c8c8c8c8c8c8c8c8,2019-06-01 08:00:00,
      Burst,q.jpg,Two,c9c9c9c9c9c9c9c9,2019-06-01 08:00:00,
      Hills,k1.jpg,Tarn,d1d1d1d1d1d1d1d1,2019-06-01 05:00:00,
      Hills,k2.jpg,Peak,d2d2d2d2d2d2d2d2,2019-06-01 09:00:00,
      Coast,d.jpg,Dawn,b4b4b4b4b4b4b4b4,2019-06-01 10:00:00,
      Coast,bw/d.jpg,Dawn in mono,b5b5b5b5b5b5b5b5,2019-06-01 10:00:00,
      Lake,bw/m.jpg,Mist,b7b7b7b7b7b7b7b7,2019-06-01 11:00:00,
      Lake,m.jpg,Mist,b6b6b6b6b6b6b6b6,2019-06-01 11:00:00,

      """
    expect publish_text(exported, "--dry-run") == CommandResult {
      exit_code: 1,
      stdout: """
        question,about,candidate,evidence
        "c1c1c1c1c1c1c1c1","1.jpg in Scans (line 2)","/scans/ben/","no capture details to compare and same name in the same gallery"
        "c1c1c1c1c1c1c1c1","1.jpg in Scans (line 2)","/scans/anna/","no capture details to compare and same name in the same gallery (gone)"
        "c2c2c2c2c2c2c2c2","2.jpg in Scans (line 3)","/scans/cleo/","no capture details to compare and same name in the same gallery"
        "c2c2c2c2c2c2c2c2","2.jpg in Scans (line 3)","/scans/ben/","no capture details to compare and same name in the same gallery"
        "c3c3c3c3c3c3c3c3","paris-001.jpg in Paris (line 4)","/paris/louvre/","no capture details to compare and its former name"
        "c3c3c3c3c3c3c3c3","paris-001.jpg in Paris (line 4)","/rome/forum/","no capture details to compare and its former name"
        "c4c4c4c4c4c4c4c4","rome-001.jpg in Rome (line 5)","/rome/forum/","no capture details to compare and its former name"
        "c4c4c4c4c4c4c4c4","rome-001.jpg in Rome (line 5)","/paris/louvre/","no capture details to compare and its former name"
        "c5c5c5c5c5c5c5c5","r2/01.jpg in Rolls (line 7)","/rolls/roll-2/","no capture details to compare and same name in the same gallery"
        "c5c5c5c5c5c5c5c5","r2/01.jpg in Rolls (line 7)","/rolls/roll-1/","no capture details to compare and same name in the same gallery (still listed)"
        "c6c6c6c6c6c6c6c6","b/h.jpg in Rolls (line 9)","/rolls/house/","no capture details to compare and same name in the same gallery (still listed)"
        "c7c7c7c7c7c7c7c7","07.jpg in Jones (line 10)","/jones/vows/","other capture details and same name in the same gallery"
        "c7c7c7c7c7c7c7c7","07.jpg in Jones (line 10)","/scans/old/","no capture details to compare and same name (gone)"
        "c8c8c8c8c8c8c8c8","p.jpg in Burst (line 11)","/burst/one/","same capture details and another name"
        "c8c8c8c8c8c8c8c8","p.jpg in Burst (line 11)","/burst/two/","same capture details and another name"
        "c9c9c9c9c9c9c9c9","q.jpg in Burst (line 12)","/burst/one/","same capture details and another name"
        "c9c9c9c9c9c9c9c9","q.jpg in Burst (line 12)","/burst/two/","same capture details and another name"
        "d1d1d1d1d1d1d1d1","k1.jpg in Hills (line 13)","/hills/peak/","other capture details and same name in the same gallery"
        "d2d2d2d2d2d2d2d2","k2.jpg in Hills (line 14)","/hills/peak/","same capture details and another name"
        6 picture pages, 3 redirects, 2 gone, 15 on hold, 11 questions to settle

        """,
    }

    expect run_command("publish listing.csv") == CommandResult {
      exit_code: 1,
      stdout: "6 picture pages, 3 redirects, 2 gone, 15 on hold, 11 questions to settle\n",
    }

    expect run_command(
      "settle c8c8=/burst/one/ /scans/=likeliest /paris/=likeliest /rome/=likeliest "
        + "/rolls/=likeliest /jones/=likeliest /burst/=likeliest /hills/=likeliest"
    )
      == CommandResult {
        stdout: """
          /scans/: 2 answered
          /paris/: 1 answered
          /rome/: 1 answered
          /rolls/: 1 answered, 1 skipped
          /jones/: 1 answered
          /burst/: 0 answered, 2 skipped
          /hills/: 0 answered, 2 skipped
          Recorded. Run publish again to update the tables.

          """,
      }

    expect run_command("publish listing.csv") == CommandResult {
      exit_code: 1,
      stdout: "13 picture pages, 3 redirects, 2 gone, 3 on hold, 4 questions to settle\n",
    }

    expect has_redirect("/sea/dawn-in-mono/,301,/coast/dawn-in-mono/")
    expect read_file("links/addresses.csv")?.contains("/lake/mist/,/lake/,Lake,m.jpg,Mist,b6")
      == true

    // This lacks the last question.
    write_file(
      "links/uncertain.csv",
      """
        question,about,candidate,evidence
        "c6c6c6c6c6c6c6c6","b/h.jpg in Rolls (line 9)","/rolls/house/","no capture details to compare and same name in the same gallery (still listed)"
        "c9c9c9c9c9c9c9c9","q.jpg in Burst (line 12)","/burst/two/","same capture details and another name"
        "d1d1d1d1d1d1d1d1","k1.jpg in Hills (line 13)","/hills/peak/","other capture details and same name in the same gallery"

        """,
    )
    expect run_command("settle /hills/=new") == not_shown("/hills/")
  })
}

// Smith has been retired, and is on hold for a tie between Brown and Green.
const ledger_with_title_card: [u8] = embed "ledgers/with_title_card.json"

test "a retired gallery waits for its own picture, and doesn't follow a title card" with scenarios {
  with_new_ledger(() => {
    write_file("links/ledger.json", ledger_with_title_card)
    with_jones = """
      gallery,file,title,checksum,taken,former_name
      Brown,2.jpg,Cake,bbbbbbbbbbbbbbbb,2019-06-01 02:00:00,
      Green,3.jpg,Rings,cccccccccccccccc,2019-06-01 03:00:00,
      Jones,4.jpg,Dance,dddddddddddddddd,2019-06-01 04:00:00,
      Brown,card.jpg,Thank you,ffffffffffffffff,,
      Green,card.jpg,Thank you,ffffffffffffffff,,
      Jones,card.jpg,Thank you,ffffffffffffffff,,

      """
    expect publish_text(with_jones, "--dry-run") == CommandResult {
      exit_code: 1,
      stdout: """
        question,about,candidate,evidence
        "/smith/","vanished gallery","/jones/","took 1 of its pictures"
        6 picture pages, 1 redirect, 1 gone, 1 on hold, 1 question to settle

        """,
    }

    renamed = """
      gallery,file,title,checksum,taken,former_name
      Smith Wedding,1.jpg,Vows,1111111111111111,2019-06-01 01:00:00+0200,
      Brown,2.jpg,Cake,2222222222222222,2019-06-01 02:00:00 -0500,
      Green,3.jpg,Rings,3333333333333333,2019-06-01 03:00:00.25+02,
      Smith Wedding,card.jpg,Thank you,ffffffffffffffff,,
      Brown,card.jpg,Thank you,ffffffffffffffff,,
      Green,card.jpg,Thank you,ffffffffffffffff,,

      """
    expect publish_text(renamed) == CommandResult {
      stdout: "6 picture pages, 3 redirects, 0 gone, 0 on hold, 0 questions to settle\n",
    }

    expect has_redirect("/smith/,301,/smith-wedding/")
  })
}
