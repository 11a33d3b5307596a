// With --shared, each language but the listings' and the --whole ones has two parts.
import server/scenarios { run_command, write_file }
import /src/fixtures { example, tides, total_bytes }
import /src/main { build, conflict, folder, refusal, run_history, with_tool }

const translations: Str = embed "../../example/translations.jsonl"

test "the example is shared, and isn't undone by a history with another translation"
    with scenarios {
  same_in_french = example
    + `{"date":"2027-01-08","type":"translation","app":"maps","language":"fr","name":"Maps"}`
  with_tool(() => {
    expect run_history(example, "--shared").stdout.lines() == [
      "edition 13 of 2027-01-08: 1,972 of 5,000 bytes",
      "de: own index of 107 bytes, 0 change files, catches up from edition 10",
      "en: index of 1,064 bytes, 1 change file, catches up from edition 11",
    ]

    expect run_history(example.replace("Notizen", "Merkzettel"))
      == conflict("the history doesn't match edition 13 in de.guide.json")

    // The shared span would fit if its link were in only one or two of the three guides.
    write_file("french", same_in_french)
    expect run_command("french out --budget 2423 --shared").stdout.lines() == [
      "edition 14 of 2027-01-08: 2,029 of 2,423 bytes",
      "de: own index of 107 bytes, 0 change files, catches up from edition 10",
      "en: index of 1,064 bytes, 0 change files, catches up from edition 13",
      "fr: own index of 0 bytes, 0 change files, catches up from edition 0",
    ]

    expect run_command("french out --budget 2028 --shared")
      == refusal(1, "the budget is too small: the indexes and guides need 2029 bytes")
  })
}

test "languages change form without force" with scenarios {
  with_tool(() => {
    write_file("history", translations)
    expect run_command("history out --budget 10kB --shared --whole de,en").stdout.lines() == [
      "edition 13 of 2027-02-02: 4,119 of 10,000 bytes",
      "de: index of 1,269 bytes, 1 change file, catches up from edition 10",
      "en: index of 1,256 bytes, 1 change file, catches up from edition 10",
      "fr: own index of 0 bytes, 0 change files, catches up from edition 12",
    ]

    expect run_command("history out --budget 10kB --shared").stdout.lines() == [
      "edition 13 of 2027-02-02: 3,567 of 10,000 bytes",
      "de: own index of 622 bytes, 1 change file, catches up from edition 10",
      "en: index of 1,256 bytes, 1 change file, catches up from edition 10",
      "fr: own index of 0 bytes, 0 change files, catches up from edition 12",
    ]

    expect run_command("history out --budget 1 --shared --whole de,xx,es")
      == refusal(1, "xx isn't one of the catalog's languages")
    expect run_command("history out --budget 10kB").stdout.lines() == [
      "edition 13 of 2027-02-02: 5,400 of 10,000 bytes",
      "de: index of 1,269 bytes, 1 change file, catches up from edition 10",
      "en: index of 1,256 bytes, 1 change file, catches up from edition 10",
      "fr: index of 1,256 bytes, 1 change file, catches up from edition 10",
    ]

    expect total_bytes(folder("out")) == 5400
  })
}

test "naming every language whole, even twice, is like not sharing" with scenarios {
  whole = each("--whole fr,de,fr", "--whole de --whole fr")
  with_tool(() => {
    write_file("history", translations)
    expect run_command("history out --budget 5kB --shared {whole}")
      == run_command("history fresh --budget 5kB")
    expect folder("out") == folder("fresh")
  })
}

test "a wrong --whole changes nothing, and comes after the history's mistakes" with scenarios {
  with_tool(() => {
    build("earlier out --shared")
    before = folder("out")
    expect run_command("later out --budget 1MB --whole de").exit_code == 2
    for tags in ["", "DE", "de,", ",de", "de,,en", "../x", "de,{"x".repeat(65)}"] {
      expect run_command("later out --budget 1MB --shared --whole={tags}").exit_code == 2
    }

    write_file("empty", "\n")
    write_file("typo", `{"date":"2027-01-01","type":"withdrawal","app":"mpas"}`)
    options = "out --budget 1MB --shared --whole xx --force"
    expect run_command("empty {options}") == refusal(1, "the history has no events")
    expect run_command("typo {options}") == refusal(1, "line 1: mpas isn't listed")
    expect run_command("later {options}") == refusal(1, "xx isn't one of the catalog's languages")
    expect folder("out") == before
  })
}

test "--whole is refused without --shared" with scenarios {
  with_tool(() => {
    result = run_history(tides, "--whole nl", "20kB")
    expect result.exit_code == 2 and result.stdout == ""
    expect result.stderr.contains("--whole needs --shared")
  })
}
