// These tests run the real main on a simulated machine.
import server/scenarios {
  CommandResult, check_concurrent, main_host, read_file, remove_file, run_command, write_file,
}
import ./fixtures { example, total_bytes }
import ./model { Dated, Step }
import ./phone { Mirror }
import ./volunteer

const earlier: List<Step> = [
  :release(:notes, :v1, :plain),
  :release(:notes, :v2, :plain),
  :release(:maps, :v1, :plain),
  :translate(:maps, :de, :plain),
  :next_day,
  :release(:notes, :v3, :plain),
]

pub const later: List<Step> = earlier + [:next_day, :withdraw(:maps)]

pub fn with_tool(scene: fn()) {
  scenarios.run(main, autostart: false, () => {
    write_file("earlier", model.history_text(model.events_of(earlier)))
    write_file("later", model.history_text(model.events_of(later)))
    scene()
  })
}

pub fn folder(name: Str) -> Mirror {
  main_host().edit_disk(disk => {
    var files = Mirror()
    for path, contents in disk.files {
      if path.strip_prefix("{name}/") is some(below) { files[below] = contents.utf8_lossy() }
    }

    files
  })
}

pub fn build(arguments: Str) {
  expect run_command("{arguments} --budget 1MB").exit_code == 0
}

pub fn refusal(exit_code: Int, message: Str) -> CommandResult {
  CommandResult { exit_code, stderr: "catchup: {message}\n" }
}

test "a build publishes each language, and says what it took" with scenarios {
  with_tool(() => {
    result = run_command("later out --budget 10kB")
    bytes = total_bytes(folder("out"))
    expect result.stdout.lines() == [
      "edition 8 of 2024-10-06: {bytes.with_commas()} of 10,000 bytes",
      "de: index of 577 bytes, 1 change file, catches up from edition 7",
      "en: index of 577 bytes, 1 change file, catches up from edition 7",
    ]

    for language in ["de", "en"] {
      phone.check_every_edition(folder("out"), language, model.events_of(later))
    }
  })
}

test "nothing of an earlier build stays, even a language that's gone" with scenarios {
  with_tool(() => {
    build("earlier out --language fr")
    build("later out --force")
    build("later fresh")
    expect folder("out") == folder("fresh")
  })
}

test "a build that's refused changes nothing" with scenarios {
  force = each("", "--force")
  with_tool(() => {
    build("earlier out --language fr")
    before = folder("out")
    write_file("empty", "\n")
    write_file("typo", `{"date":"2027-01-01","type":"withdrawal","app":"mpas"}`)

    expect run_command("typo out --budget 1MB {force}") == refusal(1, "line 1: mpas isn't listed")
    expect run_command("empty out --budget 1MB {force}") == refusal(1, "the history has no events")
    expect run_command("later out --budget 100 {force}")
      == refusal(1, "the budget is too small: the indexes and guides need 1506 bytes")
    expect run_command("lost out --budget 1MB {force}")
      == refusal(3, `"lost": no such file or folder`)
    for options in ["", "--budget lots", "--budget=-1", "--budget 1MB --language ../x"] {
      expect run_command("later out {options}").exit_code == 2
    }

    expect folder("out") == before
  })
}

pub fn first_lines(text: Str, count: Size) -> Text { text.lines()[..count].join("\n") + "\n" }

pub fn release_line(app: Str, version: Str) -> Text {
  "\{\"date\":\"2027-01-09\",\"type\":\"release\",\"app\":\"{app}\",\"version\":\"{version}\","
    + "\"url\":\"apks/{app}-{version}.apk\",\"bytes\":1048576,\"sha256\":\"{"0f".repeat(32)}\"}\n"
}

pub fn run_history(history_text: Str, options: Str = "", budget: Str = "5kB") -> CommandResult {
  write_file("history", history_text)
  run_command("history out --budget {budget} {options}")
}

pub fn conflict(message: Str) -> CommandResult {
  refusal(1, "{message} (use --force to publish anyway)")
}

// Makes the same event for each of the apps whose number is from `first` to `last`.
fn for_apps(day: Str, first: Int, last: Int, fields: Str) -> Text {
  var lines = ""
  for number in first..=last {
    lines.add("\{\"date\":\"2027-01-{day}\",\"app\":\"a{number}\",{fields}}\n")
  }

  lines
}

const listing = `"type":"listing","name":"Notes","summary":"Jot things down"`

fn translation(language: Str, name: Str) -> Text {
  "\"type\":\"translation\",\"language\":\"{language}\",\"name\":\"{name}\""
}

test "a larger budget keeps the shared change file, wherever the other language sorts"
    with scenarios {
  tag = each("de", "fr")
  history_text = for_apps("01", 100, 179, listing)
    + for_apps("01", 100, 129, translation(tag, "Notizen"))
    + for_apps("08", 180, 186, listing)
    + for_apps("09", 187, 196, listing)
    + for_apps("09", 130, 141, translation(tag, "Notizen"))
  with_tool(() => {
    write_file("history", history_text)
    for budget in [13_400, 13_700] {
      lines = run_command("history out --budget {budget} --shared").stdout.lines()
      expect lines[0] == "edition 139 of 2027-01-09: 13,358 of {budget.with_commas()} bytes"
      expect lines.has(
        "{tag}: own index of 3,612 bytes, 0 change files, catches up from edition 139"
      )
      expect lines.has("en: index of 8,148 bytes, 1 change file, catches up from edition 117")
    }
  })
}

test "three languages get a change file each before one gets two" with scenarios {
  history_text = for_apps("01", 100, 299, listing)
    + ["ca", "da", "es"].map(tag => for_apps("01", 100, 100, translation(tag, "Notas"))).join("")
    + for_apps("02", 300, 314, listing)
    + for_apps("09", 315, 319, listing)
  with_tool(() => {
    write_file("history", history_text)
    expect run_command("history out --budget 76650").stdout.lines() == [
      "edition 223 of 2027-01-09: 76,256 of 76,650 bytes",
      "ca: index of 18,480 bytes, 1 change file, catches up from edition 218",
      "da: index of 18,480 bytes, 1 change file, catches up from edition 218",
      "en: index of 18,480 bytes, 1 change file, catches up from edition 218",
      "es: index of 18,480 bytes, 0 change files, catches up from edition 223",
    ]
  })
}

test "a missing or damaged index is published anew" with scenarios {
  form = each("", "--shared", "--checksums")
  with_tool(() => {
    build("later out {form}")
    before = folder("out")
    for name, _ in before {
      if name.starts_with("de.index.") { remove_file("out/{name}") }
      if name.starts_with("en.index.") { write_file("out/{name}", "damaged") }
    }

    build("later out {form}")
    expect folder("out") == before
  })
}

test "every guide works after a kill, a power loss or a failing disk" with scenarios {
  with_tool(() => {
    build("earlier out --language fr")
    simulate(() => { _ = run_command("later out --budget 1MB --force") })
    expect folder("out").has("de.guide.json")
    phone.check_every_guide(folder("out"), model.events_of(later))

    // The next build clears up, even if it publishes something else.
    build("earlier out --language fr --force")
    build("earlier fresh --language fr")
    expect folder("out") == folder("fresh")
  })
}

test "a build that was cut short can be run again without force" with scenarios {
  with_tool(() => {
    build("earlier out")
    simulate(() => { _ = run_command("later out --budget 1MB") })
    build("later out")
    build("later fresh")
    expect folder("out") == folder("fresh")
  })
}

test "every guide works if a build is cut short as it changes their form" with scenarios {
  set_time_limit(120s)
  (first, second) = each(
    ("", "--shared"),
    ("--shared", ""),
    ("--shared", "--shared"),
    ("--shared --language fr", "--shared --force"),
  )

  with_tool(() => {
    build("earlier out {first}")
    simulate(() => { _ = run_command("later out --budget 1MB {second}") })
    expect folder("out").has("de.guide.json")
    phone.check_every_guide(folder("out"), model.events_of(later))

    build("later out {second}")
    build("later fresh {second}")
    expect folder("out") == folder("fresh")
  })
}

test "a build that's cut short leaves a true list or none, and the next clears up" with scenarios {
  set_time_limit(120s)
  options = each("", "--checksums", "--checksums --shared")
  with_tool(() => {
    build("earlier out --checksums")
    simulate(() => { _ = run_command("later out --budget 1MB {options}") })
    visible = folder("out").filter((name, _) => not name.starts_with("."))
    expect visible.get("SHA256SUMS") is not some(list) or list == volunteer.list_of(visible)

    build("later out {options}")
    build("later fresh {options}")
    expect folder("out") == folder("fresh")
  })
}

test "a build first clears what a failed one left, so that can't fill the disk" with scenarios {
  with_tool(() => {
    build("earlier out")
    write_file("out/en.index.{"0".repeat(64)}.jsonl", "x".repeat(10_000))
    main_host().edit_disk(disk => { disk.free_bytes = 0 })
    build("later out")
  })
}

test "a rebuild of 21 languages needs room for just one more" with scenarios {
  var translated = copy example
  for number in 1..=19 {
    translated.add(
      `{"date":"2027-01-08","type":"translation","app":"maps","language":"` + "l{number}\"}\n"
    )
  }

  with_tool(() => {
    write_file("today", translated)
    write_file("tomorrow", translated + release_line("radio", "1.0"))
    expect run_command("today out --budget 44kB").exit_code == 0
    used = total_bytes(folder("out"))
    main_host().edit_disk(disk => { disk.free_bytes = 46_500 - used })
    result = run_command("tomorrow out --budget 44kB")
    expect result.stderr == "" and result.stdout.lines().size == 1 + 21
  })
}

test "two builds at once act as if one ran after the other" (swapped: Bool) with scenarios {
  set_time_limit(120s)
  options = each("--language fr --force", "--language fr", "", "--shared", "--checksums")
  commands: List<Text> = ["earlier out --budget 1MB", "later out --budget 1MB {options}"]
  (first, second) = if swapped { (commands[1], commands[0]) } else { (commands[0], commands[1]) }
  with_tool(() => check_concurrent(first, second))
}
