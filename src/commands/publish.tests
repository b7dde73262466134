// Publishing a listing, through the whole command.
import server/scenarios { CommandResult, read_file, run_command }
import ./scenes {
  folder_contents, has_redirect, publish_layout, publish_rows, refused, with_new_ledger,
  with_portfolio,
}

test "addresses are remembered from one run to the next" with scenarios {
  with_portfolio(() => {
    expect run_command("publish renamed").exit_code == 1
    expect run_command("publish first").exit_code == 1
    expect run_command("publish rival").exit_code == 0
    expect read_file("links/addresses.csv") == """
      address,gallery_address,gallery,file,title,checksum
      /coast/noon-2/,/coast/,Coast,noon,,d000000000000000

      """
  })
}

test "a clear rearrangement is ready to publish" with scenarios {
  with_portfolio(() => {
    expect publish_rows(["Sea,dawn,a", "Sea,dusk,b", "Sea,noon,c,12:00:00"]).exit_code == 0
    expect run_command("publish renamed") == CommandResult {
      stdout: "withdrawn: /sea/dusk/\n2 picture pages, 3 redirects, 1 gone, 0 on hold, 0 questions to settle\n",
    }

    expect read_file("links/uncertain.csv") == "question,about,candidate,evidence\n"
    expect read_file("links/redirects.csv") == """
      from,status,to
      /sea/,301,/coast/
      /sea/dawn/,301,/coast/dawn/
      /sea/dusk/,410,
      /sea/noon/,301,/coast/noon/

      """
  })
}

test "uncertain matches are listed, and the exit code says so" with scenarios {
  with_portfolio(() => {
    expect run_command("publish edited") == CommandResult {
      exit_code: 1,
      stdout: "1 picture page, 1 redirect, 0 gone, 2 on hold, 2 questions to settle\n",
    }

    expect read_file("links/uncertain.csv") == """
      question,about,candidate,evidence
      "f000000000000000","night in Coast (line 3)","/sea/dusk/","same capture details and another name"
      "/sea/","vanished gallery","/coast/","took 1 of its pictures"
      "/sea/","vanished gallery","","settle the pictures first: 1 of its own still uncertain"

      """
    expect read_file("links/redirects.csv") == """
      from,status,to
      /sea/,503,
      /sea/dawn/,301,/coast/dawn/
      /sea/dusk/,503,

      """
  })
}

test "a dry run shows the withdrawals and questions, and changes nothing" with scenarios {
  with_portfolio(() => {
    before = folder_contents()
    expect run_command("publish --dry-run rival").stdout
      .starts_with("withdrawn: /sea/dawn/\nwithdrawn: /sea/dusk/\n")
    expect run_command("publish --dry-run divided") == CommandResult {
      exit_code: 1,
      stdout: """
        question,about,candidate,evidence
        "/sea/","vanished gallery","/early/","took 1 of its pictures"
        "/sea/","vanished gallery","/late/","took 1 of its pictures"
        2 picture pages, 2 redirects, 0 gone, 1 on hold, 1 question to settle

        """,
    }

    expect folder_contents() == before
  })
}

test "a listing that can't be used changes nothing" with scenarios {
  with_portfolio(() => {
    saved = read_file("links/ledger.json")
    expect publish_rows(["Sky,cloud,e", "Sky,,f"])
      == refused("line 3 of the listing: the file is blank")
    expect run_command("publish nothing") == refused(`"nothing": no such file or folder`)
    expect run_command("publish links/{each("addresses", "redirects", "uncertain")}.csv")
      == refused("the listing is one of the files that publish writes")
    expect read_file("links/ledger.json") == saved
  })
}

test "a shortened fraction or camera is asked about, and a burst isn't" with scenarios {
  with_new_ledger(() => {
    expect publish_rows([
      "Sea,a.jpg as Rock,a,04:00:00.123",
      "Sea,b.jpg as Dawn,b,05:00:00,,Canon EOS R5",
      "Sea,1.jpg as One,c,06:00:00.1",
      "Sea,2.jpg as Two,d,06:00:00.4",
    ]).exit_code == 0

    exports: List<Text> = [
      "Sea,y.jpg as Rock,e,04:00:00.12",
      "Sea,z.jpg as Dawn,f,05:00:00,,EOS R5",
      "Sea,1.jpg as One,1,06:00:00.1",
      "Sea,2.jpg as Two,2,06:00:00.4",
    ]

    expect publish_rows(exports, "--dry-run") == CommandResult {
      exit_code: 1,
      stdout: """
        question,about,candidate,evidence
        "e000000000000000","y.jpg in Sea (line 2)","/sea/rock/","same second and another name"
        "f000000000000000","z.jpg in Sea (line 3)","/sea/dawn/","same second and another name"
        2 picture pages, 0 redirects, 0 gone, 2 on hold, 2 questions to settle

        """,
    }
  })
}

test "a gallery that's emptied in stages leads to where its pictures went" with scenarios {
  with_new_ledger(() => {
    expect publish_layout("Iceland:abcd") == CommandResult {
      stdout: "4 picture pages, 0 redirects, 0 gone, 0 on hold, 0 questions to settle\n",
    }

    expect publish_layout("Coast:abc Iceland:d") == CommandResult {
      stdout: "4 picture pages, 3 redirects, 0 gone, 0 on hold, 0 questions to settle\n",
    }

    expect publish_layout("Coast:abc Misc:d", "--dry-run") == CommandResult {
      exit_code: 1,
      stdout: """
        question,about,candidate,evidence
        "/iceland/","vanished gallery","/coast/","took 3 of its pictures"
        "/iceland/","vanished gallery","/misc/","took 1 of its pictures"
        4 picture pages, 4 redirects, 0 gone, 1 on hold, 1 question to settle

        """,
    }

    expect publish_layout("Hills:b Coast:a", "--dry-run") == CommandResult {
      exit_code: 1,
      stdout: """
        question,about,candidate,evidence
        "/iceland/","vanished gallery","/coast/","took 1 of its pictures"
        "/iceland/","vanished gallery","/hills/","took 1 of its pictures"
        withdrawn: /coast/c/
        withdrawn: /iceland/d/
        2 picture pages, 3 redirects, 3 gone, 1 on hold, 1 question to settle

        """,
    }

    expect publish_layout("Coast:abc") == CommandResult {
      stdout: """
        withdrawn: /iceland/d/
        3 picture pages, 4 redirects, 1 gone, 0 on hold, 0 questions to settle

        """,
    }

    expect has_redirect("/iceland/,301,/coast/")
    expect publish_layout("Shore:abc") == CommandResult {
      stdout: "3 picture pages, 8 redirects, 1 gone, 0 on hold, 0 questions to settle\n",
    }

    expect has_redirect("/iceland/,301,/shore/")
    expect publish_layout("") == CommandResult {
      stdout: """
        withdrawn: /shore/a/
        withdrawn: /shore/b/
        withdrawn: /shore/c/
        0 picture pages, 0 redirects, 13 gone, 0 on hold, 0 questions to settle

        """,
    }
  })
}

test "a gallery that's moved by copying is asked about, even if it was gone" with scenarios {
  with_new_ledger(() => {
    expect publish_layout("Iceland:abc Best:a Coast:ab").exit_code == 0
    expect publish_layout("Iceland:c Best:a Coast:ab").exit_code == 0
    expect publish_layout("Best:a Coast:ab", "--dry-run") == CommandResult {
      exit_code: 1,
      stdout: """
        question,about,candidate,evidence
        "/iceland/","vanished gallery","/coast/","shows 2 of its earlier pictures"
        "/iceland/","vanished gallery","/best/","shows 1 of its earlier pictures"
        withdrawn: /iceland/c/
        3 picture pages, 2 redirects, 1 gone, 1 on hold, 1 question to settle

        """,
    }

    expect publish_layout("").exit_code == 0
    expect has_redirect("/iceland/,410,")
    expect publish_layout("Coast:a Best:a").exit_code == 1
    expect has_redirect("/iceland/,503,")
    expect read_file("links/uncertain.csv") == """
      question,about,candidate,evidence
      "/iceland/","vanished gallery","/best/","shows 1 of its earlier pictures"
      "/iceland/","vanished gallery","/coast/","shows 1 of its earlier pictures"

      """
    (answer, row) = each(("/coast/", "/iceland/,301,/coast/"), ("gone", "/iceland/,410,"))
    expect run_command("settle /iceland/={answer}").exit_code == 0
    expect publish_layout("Coast:a Best:a").exit_code == 0
    expect has_redirect(row)
  })
}
