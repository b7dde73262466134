// Commands that run at the same time, or are cut short.
import server/scenarios { check_all_or_nothing, check_concurrent, run_command }
import ../main { with_empty_disk }
import ./scenes { with_portfolio }

table Concurrent | arguments: Str {
  renamed        | "publish renamed"
  rival          | "publish rival"
  settle_gallery | "settle /sea/=gone"
  settle_picture | "settle f=new"
  import_links   | "import links.csv"
}

test "two commands at once act as if one ran after the other" with scenarios {
  set_time_limit(120s)
  first = each(Concurrent.all)
  second = each(Concurrent.all)
  with_portfolio(() => check_concurrent(first.arguments, second.arguments))
}

// A refused answer saves nothing, so it can only lose an update while there's a question to answer.
test "an answer that's given during another command loses nothing" with scenarios {
  answer = each(Concurrent.settle_gallery, Concurrent.settle_picture)
  other = each(Concurrent.all)
  with_portfolio(() => {
    expect run_command("publish edited").exit_code == 1
    check_concurrent(answer.arguments, other.arguments)
  })
}

test "a gallery that's answered during another command loses nothing" with scenarios {
  other = each(Concurrent.all)
  with_portfolio(() => {
    expect run_command("publish edited").exit_code == 1
    check_concurrent("settle /coast/=likeliest", other.arguments)
  })
}

test "a ledger that's started twice at once is started once" with scenarios {
  with_empty_disk(() => check_concurrent("init", "init"))
}

// A dry run shows the ledger's state. The tables are compared once the command has been run again.
test "a publication that's cut short is finished by running it again" with scenarios {
  with_portfolio(() => check_all_or_nothing("publish renamed", reads: ["publish -n rival"]))
}

test "answers that are cut short are all saved or all lost" with scenarios {
  with_portfolio(() => {
    expect run_command("publish edited").exit_code == 1
    answer = each("f=new", "/coast/=likeliest")
    check_all_or_nothing("settle {answer} /sea/=gone", reads: ["publish -n edited"])
  })
}

test "an import that's cut short is all saved or all lost" with scenarios {
  with_portfolio(() => check_all_or_nothing("import links.csv", reads: ["import -n links.csv"]))
}
