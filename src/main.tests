// These tests run the real main on a simulated machine.
import server/scenarios {
  CommandResult, check_concurrent, main_host, read_file, remove_file, run_command, write_file,
}
import ./fixtures { example, total_bytes }
import ./model { Dated, Step }
import ./phone { Mirror }
import ./volunteer

const earlier: List<Step> = [
  :release(:notes, :v1, :plain),
  :release(:notes, :v2, :plain),
  :release(:maps, :v1, :plain),
  :translate(:maps, :de, :plain),
  :next_day,
  :release(:notes, :v3, :plain),
]

pub const later: List<Step> = earlier + [:next_day, :withdraw(:maps)]

pub fn with_tool(scene: fn()) {
  scenarios.run(main, autostart: false, () => {
    write_file("earlier", model.history_text(model.events_of(earlier)))
    write_file("later", model.history_text(model.events_of(later)))
    scene()
  })
}

pub fn folder(name: Str) -> Mirror {
  main_host().edit_disk(disk => {
    var files = Mirror()
    for path, contents in disk.files {
      if path.strip_prefix("{name}/") is some(below) { files[below] = contents.utf8_lossy() }
    }

    files
  })
}

pub fn build(arguments: Str) {
  expect run_command("{arguments} --budget 1MB").exit_code == 0
}

pub fn refusal(exit_code: Int, message: Str) -> CommandResult {
  CommandResult { exit_code, stderr: "catchup: {message}\n" }
}

test "a build publishes each language, and says what it took" with scenarios {
  with_tool(() => {
    result = run_command("later out --budget 10kB")
    bytes = total_bytes(folder("out"))
    expect result.stdout.lines() == [
      "edition 8 of 2024-10-06: {bytes.with_commas()} of 10,000 bytes",
      "de: index of 577 bytes, 1 change file, catches up from edition 7",
      "en: index of 577 bytes, 1 change file, catches up from edition 7",
    ]

    for language in ["de", "en"] {
      phone.check_every_edition(folder("out"), language, model.events_of(later))
    }
  })
}

test "nothing of an earlier build stays, even a language that's gone" with scenarios {
  with_tool(() => {
    build("earlier out --language fr")
    build("later out --force")
    build("later fresh")
    expect folder("out") == folder("fresh")
  })
}

test "a build that's refused changes nothing" with scenarios {
  force = each("", "--force")
  with_tool(() => {
    build("earlier out --language fr")
    before = folder("out")
    write_file("empty", "\n")
    write_file("typo", `{"date":"2027-01-01","type":"withdrawal","app":"mpas"}`)

    expect run_command("typo out --budget 1MB {force}") == refusal(1, "line 1: mpas isn't listed")
    expect run_command("empty out --budget 1MB {force}") == refusal(1, "the history has no events")
    expect run_command("later out --budget 100 {force}")
      == refusal(1, "the budget is too small: the indexes and guides need 1506 bytes")
    expect run_command("lost out --budget 1MB {force}")
      == refusal(3, `"lost": no such file or folder`)
    for options in ["", "--budget lots", "--budget=-1", "--budget 1MB --language ../x"] {
      expect run_command("later out {options}").exit_code == 2
    }

    expect folder("out") == before
  })
}

pub fn first_lines(text: Str, count: Size) -> Text { text.lines()[..count].join("\n") + "\n" }

pub fn release_line(app: Str, version: Str) -> Text {
  "\{\"date\":\"2027-01-09\",\"type\":\"release\",\"app\":\"{app}\",\"version\":\"{version}\","
    + "\"url\":\"apks/{app}-{version}.apk\",\"bytes\":1048576,\"sha256\":\"{"0f".repeat(32)}\"}\n"
}

pub fn run_history(history_text: Str, options: Str = "", budget: Str = "5kB") -> CommandResult {
  write_file("history", history_text)
  run_command("history out --budget {budget} {options}")
}

pub fn conflict(message: Str) -> CommandResult {
  refusal(1, "{message} (use --force to publish anyway)")
}

test "the example is shared, and isn't undone by a history with another translation"
    with scenarios {
  same_in_french = example
    + `{"date":"2027-01-08","type":"translation","app":"maps","language":"fr","name":"Maps"}`
  with_tool(() => {
    expect run_history(example, "--shared").stdout.lines() == [
      "edition 13 of 2027-01-08: 1,972 of 5,000 bytes",
      "de: own index of 107 bytes, 0 change files, catches up from edition 10",
      "en: index of 1,064 bytes, 1 change file, catches up from edition 11",
    ]

    expect run_history(example.replace("Notizen", "Merkzettel"))
      == conflict("the history doesn't match edition 13 in de.guide.json")

    // The shared span would fit if its link were in only one or two of the three guides.
    write_file("french", same_in_french)
    expect run_command("french out --budget 2423 --shared").stdout.lines() == [
      "edition 14 of 2027-01-08: 2,029 of 2,423 bytes",
      "de: own index of 107 bytes, 0 change files, catches up from edition 10",
      "en: index of 1,064 bytes, 0 change files, catches up from edition 13",
      "fr: own index of 0 bytes, 0 change files, catches up from edition 0",
    ]

    expect run_command("french out --budget 2028 --shared")
      == refusal(1, "the budget is too small: the indexes and guides need 2029 bytes")
  })
}

// Makes the same event for each of the apps whose number is from `first` to `last`.
fn for_apps(day: Str, first: Int, last: Int, fields: Str) -> Text {
  var lines = ""
  for number in first..=last {
    lines.add("\{\"date\":\"2027-01-{day}\",\"app\":\"a{number}\",{fields}}\n")
  }

  lines
}

const listing = `"type":"listing","name":"Notes","summary":"Jot things down"`

fn translation(language: Str, name: Str) -> Text {
  "\"type\":\"translation\",\"language\":\"{language}\",\"name\":\"{name}\""
}

test "a larger budget keeps the shared change file, wherever the other language sorts"
    with scenarios {
  tag = each("de", "fr")
  history_text = for_apps("01", 100, 179, listing)
    + for_apps("01", 100, 129, translation(tag, "Notizen"))
    + for_apps("08", 180, 186, listing)
    + for_apps("09", 187, 196, listing)
    + for_apps("09", 130, 141, translation(tag, "Notizen"))
  with_tool(() => {
    write_file("history", history_text)
    for budget in [13_400, 13_700] {
      lines = run_command("history out --budget {budget} --shared").stdout.lines()
      expect lines[0] == "edition 139 of 2027-01-09: 13,358 of {budget.with_commas()} bytes"
      expect lines.has(
        "{tag}: own index of 3,612 bytes, 0 change files, catches up from edition 139"
      )
      expect lines.has("en: index of 8,148 bytes, 1 change file, catches up from edition 117")
    }
  })
}

test "three languages get a change file each before one gets two" with scenarios {
  history_text = for_apps("01", 100, 299, listing)
    + ["ca", "da", "es"].map(tag => for_apps("01", 100, 100, translation(tag, "Notas"))).join("")
    + for_apps("02", 300, 314, listing)
    + for_apps("09", 315, 319, listing)
  with_tool(() => {
    write_file("history", history_text)
    expect run_command("history out --budget 76650").stdout.lines() == [
      "edition 223 of 2027-01-09: 76,256 of 76,650 bytes",
      "ca: index of 18,480 bytes, 1 change file, catches up from edition 218",
      "da: index of 18,480 bytes, 1 change file, catches up from edition 218",
      "en: index of 18,480 bytes, 1 change file, catches up from edition 218",
      "es: index of 18,480 bytes, 0 change files, catches up from edition 223",
    ]
  })
}

const translations: Str = embed "../example/translations.jsonl"

test "languages change form without force" with scenarios {
  with_tool(() => {
    write_file("history", translations)
    expect run_command("history out --budget 10kB --shared --whole de,en").stdout.lines() == [
      "edition 13 of 2027-02-02: 4,119 of 10,000 bytes",
      "de: index of 1,269 bytes, 1 change file, catches up from edition 10",
      "en: index of 1,256 bytes, 1 change file, catches up from edition 10",
      "fr: own index of 0 bytes, 0 change files, catches up from edition 12",
    ]

    expect run_command("history out --budget 10kB --shared").stdout.lines() == [
      "edition 13 of 2027-02-02: 3,567 of 10,000 bytes",
      "de: own index of 622 bytes, 1 change file, catches up from edition 10",
      "en: index of 1,256 bytes, 1 change file, catches up from edition 10",
      "fr: own index of 0 bytes, 0 change files, catches up from edition 12",
    ]

    expect run_command("history out --budget 1 --shared --whole de,xx,es")
      == refusal(1, "xx isn't one of the catalog's languages")
    expect run_command("history out --budget 10kB").stdout.lines() == [
      "edition 13 of 2027-02-02: 5,400 of 10,000 bytes",
      "de: index of 1,269 bytes, 1 change file, catches up from edition 10",
      "en: index of 1,256 bytes, 1 change file, catches up from edition 10",
      "fr: index of 1,256 bytes, 1 change file, catches up from edition 10",
    ]

    expect total_bytes(folder("out")) == 5400
  })
}

test "naming every language whole, even twice, is like not sharing" with scenarios {
  whole = each("--whole fr,de,fr", "--whole de --whole fr")
  with_tool(() => {
    write_file("history", translations)
    expect run_command("history out --budget 5kB --shared {whole}")
      == run_command("history fresh --budget 5kB")
    expect folder("out") == folder("fresh")
  })
}

test "a wrong --whole changes nothing, and comes after the history's mistakes" with scenarios {
  with_tool(() => {
    build("earlier out --shared")
    before = folder("out")
    expect run_command("later out --budget 1MB --whole de").exit_code == 2
    for tags in ["", "DE", "de,", ",de", "de,,en", "../x", "de,{"x".repeat(65)}"] {
      expect run_command("later out --budget 1MB --shared --whole={tags}").exit_code == 2
    }

    write_file("empty", "\n")
    write_file("typo", `{"date":"2027-01-01","type":"withdrawal","app":"mpas"}`)
    options = "out --budget 1MB --shared --whole xx --force"
    expect run_command("empty {options}") == refusal(1, "the history has no events")
    expect run_command("typo {options}") == refusal(1, "line 1: mpas isn't listed")
    expect run_command("later {options}") == refusal(1, "xx isn't one of the catalog's languages")
    expect folder("out") == before
  })
}

const birds: Str = embed "../example/checksums.jsonl"

fn has_true_list() -> Bool {
  folder("out").get("SHA256SUMS") == volunteer.list_of(folder("out"))
}

test "each build writes the list afresh, and one without the option removes it" with scenarios {
  ninth: List<Str> = [
    "edition 9 of 2027-03-02: 4,184 of 20,000 bytes",
    "en: index of 1,224 bytes, 1 change file, catches up from edition 7",
    "pt: index of 1,222 bytes, 1 change file, catches up from edition 7",
    "SHA256SUMS: 6 files listed, 748 bytes",
  ]

  with_tool(() => {
    expect run_history(first_lines(birds, 7), "--checksums", "20kB").stdout.lines() == [
      "edition 7 of 2027-03-01: 3,252 of 20,000 bytes",
      "en: index of 1,224 bytes, 0 change files, catches up from edition 6",
      "pt: index of 1,222 bytes, 0 change files, catches up from edition 7",
      "SHA256SUMS: 4 files listed, 452 bytes",
    ]

    expect has_true_list()
    expect run_history(first_lines(birds, 9), "--checksums", "20kB").stdout.lines() == ninth
      and has_true_list()
    expect run_history(first_lines(birds, 11), "--shared --checksums", "20kB").stdout.lines() == [
      "edition 11 of 2027-03-02: 3,752 of 20,000 bytes",
      "en: index of 1,224 bytes, 1 change file, catches up from edition 7",
      "pt: own index of 292 bytes, 0 change files, catches up from edition 7",
      "pt-br: own index of 0 bytes, 0 change files, catches up from edition 11",
      "SHA256SUMS: 7 files listed, 832 bytes",
    ]

    expect run_history(first_lines(birds, 9), "--shared --checksums", "20kB")
      == conflict("the history ends at edition 9, but edition 11 is published")
    expect has_true_list()
    expect run_history(
      first_lines(birds, 9),
      "--shared --whole pt --force --checksums",
      "20kB",
    ).stdout.lines() == ninth
    expect has_true_list()
    expect run_history(first_lines(birds, 9), "", "20kB").stdout.lines()
      == ["edition 9 of 2027-03-02: 3,436 of 20,000 bytes", ninth[1], ninth[2]]
    expect not folder("out").has("SHA256SUMS")
  })
}

test "other people's files aren't listed" with scenarios {
  with_tool(() => {
    write_file("history", birds.lines()[4])
    write_file("out/README.txt", "Hosted by volunteers.\n")
    write_file("out/apks/level-1.0.apk", "an app\n")
    expect run_command("history out --budget 20kB --language fr --checksums").stdout.lines() == [
      "edition 1 of 2027-03-01: 487 of 20,000 bytes",
      "fr: index of 86 bytes, 0 change files, catches up from edition 1",
      "SHA256SUMS: 2 files listed, 226 bytes",
    ]

    ours = folder("out").filter((name, _) => name.starts_with("fr."))
    expect folder("out")["SHA256SUMS"] == volunteer.list_of(ours)
  })
}

test "someone else's list is kept, and only stops a build that needs its name" with scenarios {
  apps = "{"0f".repeat(32)}  apks/maps-1.0.apk\n"
  with_tool(() => {
    build("earlier out --checksums")
    (name, contents) = each<(Str, Text)>(
      ("SHA256SUMS", apps),
      ("SHA256SUMS", folder("out")["SHA256SUMS"] + apps),
      ("SHA256SUMS", ""),
      ("SHA256SUMS/page", "mine"),
    )

    remove_file("out/SHA256SUMS")
    write_file("out/{name}", contents)
    before = folder("out")
    for options in ["", "--force"] {
      expect run_command("later out --budget 1MB --checksums {options}")
        == refusal(3, "SHA256SUMS isn't a catalog's list, so move it out of the way")
    }

    expect folder("out") == before
    expect run_command("later out --budget 1MB") == run_command("later fresh --budget 1MB")
    write_file("fresh/{name}", contents)
    expect folder("out") == folder("fresh")
  })
}

test "a list that's out of date is still the catalog's" with scenarios {
  options = each("", "--checksums")
  with_tool(() => {
    build("earlier old --language fr --checksums")
    build("earlier out")
    write_file("out/SHA256SUMS", folder("old")["SHA256SUMS"])
    build("later out {options}")
    build("later fresh {options}")
    expect folder("out") == folder("fresh")
  })
}

test "the budget has to hold the list too, and a refused build keeps the old one" with scenarios {
  with_tool(() => {
    build("later out --checksums")
    before = folder("out")
    expect run_command("later out --budget 1957 --checksums")
      == refusal(1, "the budget is too small: the indexes and guides need 1958 bytes")
    expect run_command("later out --budget 1505").exit_code == 1
    expect run_command("earlier out --budget 1MB").exit_code == 1
    expect folder("out") == before

    expect run_command("later out --budget 1958 --checksums").exit_code == 0 and has_true_list()
    expect total_bytes(folder("out")) == 1958
  })
}

test "a missing or damaged index is published anew" with scenarios {
  form = each("", "--shared", "--checksums")
  with_tool(() => {
    build("later out {form}")
    before = folder("out")
    for name, _ in before {
      if name.starts_with("de.index.") { remove_file("out/{name}") }
      if name.starts_with("en.index.") { write_file("out/{name}", "damaged") }
    }

    build("later out {form}")
    expect folder("out") == before
  })
}

test "every guide works after a kill, a power loss or a failing disk" with scenarios {
  with_tool(() => {
    build("earlier out --language fr")
    simulate(() => { _ = run_command("later out --budget 1MB --force") })
    expect folder("out").has("de.guide.json")
    phone.check_every_guide(folder("out"), model.events_of(later))

    // The next build clears up, even if it publishes something else.
    build("earlier out --language fr --force")
    build("earlier fresh --language fr")
    expect folder("out") == folder("fresh")
  })
}

test "a build that was cut short can be run again without force" with scenarios {
  with_tool(() => {
    build("earlier out")
    simulate(() => { _ = run_command("later out --budget 1MB") })
    build("later out")
    build("later fresh")
    expect folder("out") == folder("fresh")
  })
}

test "every guide works if a build is cut short as it changes their form" with scenarios {
  set_time_limit(120s)
  (first, second) = each(
    ("", "--shared"),
    ("--shared", ""),
    ("--shared", "--shared"),
    ("--shared --language fr", "--shared --force"),
  )

  with_tool(() => {
    build("earlier out {first}")
    simulate(() => { _ = run_command("later out --budget 1MB {second}") })
    expect folder("out").has("de.guide.json")
    phone.check_every_guide(folder("out"), model.events_of(later))

    build("later out {second}")
    build("later fresh {second}")
    expect folder("out") == folder("fresh")
  })
}

test "a build that's cut short leaves a true list or none, and the next clears up" with scenarios {
  set_time_limit(120s)
  options = each("", "--checksums", "--checksums --shared")
  with_tool(() => {
    build("earlier out --checksums")
    simulate(() => { _ = run_command("later out --budget 1MB {options}") })
    visible = folder("out").filter((name, _) => not name.starts_with("."))
    expect visible.get("SHA256SUMS") is not some(list) or list == volunteer.list_of(visible)

    build("later out {options}")
    build("later fresh {options}")
    expect folder("out") == folder("fresh")
  })
}

test "a build first clears what a failed one left, so that can't fill the disk" with scenarios {
  with_tool(() => {
    build("earlier out")
    write_file("out/en.index.{"0".repeat(64)}.jsonl", "x".repeat(10_000))
    main_host().edit_disk(disk => { disk.free_bytes = 0 })
    build("later out")
  })
}

test "a rebuild of 21 languages needs room for just one more" with scenarios {
  var translated = copy example
  for number in 1..=19 {
    translated.add(
      `{"date":"2027-01-08","type":"translation","app":"maps","language":"` + "l{number}\"}\n"
    )
  }

  with_tool(() => {
    write_file("today", translated)
    write_file("tomorrow", translated + release_line("radio", "1.0"))
    expect run_command("today out --budget 44kB").exit_code == 0
    used = total_bytes(folder("out"))
    main_host().edit_disk(disk => { disk.free_bytes = 46_500 - used })
    result = run_command("tomorrow out --budget 44kB")
    expect result.stderr == "" and result.stdout.lines().size == 1 + 21
  })
}

test "two builds at once act as if one ran after the other" (swapped: Bool) with scenarios {
  set_time_limit(120s)
  options = each("--language fr --force", "--language fr", "", "--shared", "--checksums")
  commands: List<Text> = ["earlier out --budget 1MB", "later out --budget 1MB {options}"]
  (first, second) = if swapped { (commands[1], commands[0]) } else { (commands[0], commands[1]) }
  with_tool(() => check_concurrent(first, second))
}
