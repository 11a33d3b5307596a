// How the budget is spent, and how much room a build needs beyond it.
import server/scenarios { main_host, run_command, write_file }
import /src/fixtures { example, total_bytes }
import /src/main { build, folder, release_line, with_tool }

// Makes the same event for each of the apps whose number is from `first` to `last`.
fn for_apps(day: Str, first: Int, last: Int, fields: Str) -> Text {
  var lines = ""
  for number in first..=last {
    lines.add("\{\"date\":\"2027-01-{day}\",\"app\":\"a{number}\",{fields}}\n")
  }

  lines
}

const listing = `"type":"listing","name":"Notes","summary":"Jot things down"`

fn translation(language: Str, name: Str) -> Text {
  "\"type\":\"translation\",\"language\":\"{language}\",\"name\":\"{name}\""
}

test "a larger budget keeps the shared change file, wherever the other language sorts"
    with scenarios {
  tag = each("de", "fr")
  history_text = for_apps("01", 100, 179, listing)
    + for_apps("01", 100, 129, translation(tag, "Notizen"))
    + for_apps("08", 180, 186, listing)
    + for_apps("09", 187, 196, listing)
    + for_apps("09", 130, 141, translation(tag, "Notizen"))
  with_tool(() => {
    write_file("history", history_text)
    for budget in [13_400, 13_700] {
      lines = run_command("history out --budget {budget} --shared").stdout.lines()
      expect lines[0] == "edition 139 of 2027-01-09: 13,358 of {budget.with_commas()} bytes"
      expect lines.has(
        "{tag}: own index of 3,612 bytes, 0 change files, catches up from edition 139"
      )
      expect lines.has("en: index of 8,148 bytes, 1 change file, catches up from edition 117")
    }
  })
}

test "three languages get a change file each before one gets two" with scenarios {
  history_text = for_apps("01", 100, 299, listing)
    + ["ca", "da", "es"].map(tag => for_apps("01", 100, 100, translation(tag, "Notas"))).join("")
    + for_apps("02", 300, 314, listing)
    + for_apps("09", 315, 319, listing)
  with_tool(() => {
    write_file("history", history_text)
    expect run_command("history out --budget 76650").stdout.lines() == [
      "edition 223 of 2027-01-09: 76,256 of 76,650 bytes",
      "ca: index of 18,480 bytes, 1 change file, catches up from edition 218",
      "da: index of 18,480 bytes, 1 change file, catches up from edition 218",
      "en: index of 18,480 bytes, 1 change file, catches up from edition 218",
      "es: index of 18,480 bytes, 0 change files, catches up from edition 223",
    ]
  })
}

test "a build first clears what a failed one left, so that can't fill the disk" with scenarios {
  with_tool(() => {
    build("earlier out")
    write_file("out/en.index.{"0".repeat(64)}.jsonl", "x".repeat(10_000))
    main_host().edit_disk(disk => { disk.free_bytes = 0 })
    build("later out")
  })
}

test "a rebuild of 21 languages needs room for just one more" with scenarios {
  var translated = copy example
  for number in 1..=19 {
    translated.add(
      `{"date":"2027-01-08","type":"translation","app":"maps","language":"` + "l{number}\"}\n"
    )
  }

  with_tool(() => {
    write_file("today", translated)
    write_file("tomorrow", translated + release_line("radio", "1.0"))
    expect run_command("today out --budget 44kB").exit_code == 0
    used = total_bytes(folder("out"))
    main_host().edit_disk(disk => { disk.free_bytes = 46_500 - used })
    result = run_command("tomorrow out --budget 44kB")
    expect result.stderr == "" and result.stdout.lines().size == 1 + 21
  })
}
