// A build publishes the history, or else refuses it and changes nothing.
import server/scenarios { remove_file, run_command, write_file }
import /src/fixtures { tides, total_bytes }
import /src/main { build, folder, later, refusal, run_history, with_tool }
import /src/model
import /src/phone

test "a build publishes each language, and says what it took" with scenarios {
  with_tool(() => {
    result = run_command("later out --budget 10kB")
    bytes = total_bytes(folder("out"))
    expect result.stdout.lines() == [
      "edition 8 of 2024-10-06: {bytes.with_commas()} of 10,000 bytes",
      "de: index of 577 bytes, 1 change file, catches up from edition 7",
      "en: index of 577 bytes, 1 change file, catches up from edition 7",
    ]

    for language in ["de", "en"] {
      phone.check_every_edition(folder("out"), language, model.events_of(later))
    }
  })
}

test "nothing of an earlier build stays, even a language that's gone" with scenarios {
  with_tool(() => {
    build("earlier out --language fr")
    build("later out --force")
    build("later fresh")
    expect folder("out") == folder("fresh")
  })
}

test "a missing or damaged index is published anew" with scenarios {
  form = each("", "--shared", "--checksums")
  with_tool(() => {
    build("later out {form}")
    before = folder("out")
    for name, _ in before {
      if name.starts_with("de.index.") { remove_file("out/{name}") }
      if name.starts_with("en.index.") { write_file("out/{name}", "damaged") }
    }

    build("later out {form}")
    expect folder("out") == before
  })
}

test "a build that's refused changes nothing" with scenarios {
  force = each("", "--force")
  with_tool(() => {
    build("earlier out --language fr")
    before = folder("out")
    write_file("empty", "\n")
    write_file("typo", `{"date":"2027-01-01","type":"withdrawal","app":"mpas"}`)

    expect run_command("typo out --budget 1MB {force}") == refusal(1, "line 1: mpas isn't listed")
    expect run_command("empty out --budget 1MB {force}") == refusal(1, "the history has no events")
    expect run_command("later out --budget 100 {force}")
      == refusal(1, "the budget is too small: the indexes and guides need 1506 bytes")
    expect run_command("lost out --budget 1MB {force}")
      == refusal(3, `"lost": no such file or folder`)
    for options in ["", "--budget lots", "--budget=-1", "--budget 1MB --language ../x"] {
      expect run_command("later out {options}").exit_code == 2
    }

    expect folder("out") == before
  })
}

test "an app that's listed again starts afresh, and every app may be withdrawn" with scenarios {
  lines = tides.lines()
  with_blank_lines = (lines[..4] + ["", "  "] + lines[4..]).join("\r\n") + "\r\n"
  old_release = `{"date":"2027-04-03","type":"withdrawal","app":"tides.lite","version":"0.9"}`
  all_withdrawn = tides + """
    \{"date":"2027-04-03","type":"withdrawal","app":"tides"}
    \{"date":"2027-04-03","type":"withdrawal","app":"tides.lite"}
    """

  with_tool(() => {
    expect run_history(with_blank_lines, "", "4.5KiB").stdout.lines() == [
      "edition 9 of 2027-04-02: 2,320 of 4,608 bytes",
      "en: index of 748 bytes, 1 change file, catches up from edition 7",
      "nl: index of 748 bytes, 1 change file, catches up from edition 7",
    ]

    expect run_history("{tides}\n{old_release}\n", "--force", "4.5KiB")
      == refusal(1, "line 11: tides.lite has no release 0.9")
    expect run_history("\n\n", "--force", "4.5KiB") == refusal(1, "the history has no events")
    expect run_history(all_withdrawn, "--shared --checksums", "4.5KiB").stdout.lines() == [
      "edition 11 of 2027-04-03: 963 of 4,608 bytes",
      "en: index of 0 bytes, 0 change files, catches up from edition 11",
      "nl: own index of 0 bytes, 0 change files, catches up from edition 8",
      "SHA256SUMS: 4 files listed, 452 bytes",
    ]
  })
}
