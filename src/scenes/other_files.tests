// A build leaves other people's files alone, and is refused at the start if one is in its way.
// Someone else's SHA256SUMS is in checksums.tests.
import server/scenarios { CommandResult, run_command, write_file }
import /src/fixtures { example, tides }
import /src/main { build, first_lines, folder, later, refusal, run_history, with_tool }
import /src/model
import ./strangers { Stranger, kind_at, non_files, plant, write_link }

test "other files in the folder are left alone" with scenarios {
  hash = "0f".repeat(32)
  others: List<Text> = [
    "app.apk",
    "en.index.jsonl",
    "en.index.old.jsonl",
    "en.guide.json.bak",
    "My.guide.json",
    "en.guide.jsonl",
    "en.notes.json",
    "1.guide.json",
    ".guide.json",
    "old.en.guide.json",
    "en.index.{hash}.json",
    "en.index.{hash}.jsonl.asc",
    "en.index.{hash[1..]}.jsonl",
    "en.index.{hash.upper_ascii()}.jsonl",
    "EN.index.{hash}.jsonl",
    "en.icons.{hash}.jsonl",
    "old/fr.guide.json",
    "old/en.index.{hash}.jsonl",
    ".htaccess",
    ".app.apk.Xy12Zq",
    ".partial-app.apk",
  ]

  with_tool(() => {
    build("earlier out")
    for name in others { write_file("out/{name}", "mine") }
    build("later out")
    for name in others { expect folder("out").get(name) == "mine" }
  })
}

test "a file that's only named like a guide is left alone, even the history" with scenarios {
  with_tool(() => {
    history_text = model.history_text(model.events_of(later))
    write_file("out/apps.guide.json", history_text)
    write_file("out/user.guide.json", `{"title":"How to install"}`)
    build("out/apps.guide.json out")
    expect folder("out").get("user.guide.json") == `{"title":"How to install"}`
    expect folder("out").get("apps.guide.json") == history_text
  })
}

test "a folder that's named like a guide doesn't stop a build" with scenarios {
  with_tool(() => {
    write_file("out/user.guide.json/page", "mine")
    build("later out")
    expect folder("out").get("user.guide.json/page") == "mine"
  })
}

test "a build is refused if a guide would replace someone else's file" with scenarios {
  with_tool(() => {
    build("earlier out --language fr")
    write_file("out/en.guide.json", `{"title":"How to install"}`)
    before = folder("out")
    for options in ["", "--force"] {
      expect run_command("later out --budget 1MB {options}")
        == refusal(3, "en.guide.json isn't a catalog's guide, so move it out of the way")
    }

    expect folder("out") == before
  })
}

// The build below publishes de and en, and drops fr.
type Tag = de | en | fr | user

test "whatever else is named like a guide is kept, and only stops a build that needs its name" (
  tag: Tag,
  stranger: Stranger,
) with scenarios {
  with_tool(() => {
    build("later fresh")
    build("earlier out --language fr")
    name = "{tag.name}.guide.json"
    plant(stranger, name)
    before = folder("out")
    exit_code = run_command("later out --budget 1MB --force").exit_code
    if tag is :de | :en {
      expect exit_code == 3 and folder("out") == before
    } else {
      var expected = folder("fresh")
      for path, contents in before {
        if path.starts_with(name) { expected[path] = contents }
      }

      expect exit_code == 0 and folder("out") == expected
    }
  })
}

fn not_a_file(name: Str) -> CommandResult {
  refusal(3, "{name} isn't a file, so move it out of the way")
}

test "a link in place of a change file is refused before anything changes" with scenarios {
  hash = "7008b11ea5d16fbe3d275ef0b44e433e131e8fcf2643ce5b0c11c03c05f8d974"
  with_tool(() => {
    expect run_history(example, "--checksums").exit_code == 0
    write_link("out/en.changes.{hash}.jsonl", "de.changes.{hash}.jsonl")
    before = folder("out")
    for options in ["--checksums", "--checksums --force"] {
      expect run_history(example, options) == not_a_file("en.changes.{hash}.jsonl")
      expect folder("out") == before
    }
  })
}

test "a folder that's named like an index only stops a build that needs its name" with scenarios {
  name = "en.index.7c52648ffd8abcb2675b342cca27d468178d6a75ecd1dbb875b2829dba3e4208.jsonl"
  next = example + `{"date":"2027-01-09","type":"withdrawal","app":"maps","version":"3.1"}`
  with_tool(() => {
    first = run_history(example, "--checksums")
    expect first.stdout.lines() == [
      "edition 13 of 2027-01-08: 3,570 of 5,000 bytes",
      "de: index of 1,066 bytes, 1 change file, catches up from edition 11",
      "en: index of 1,064 bytes, 1 change file, catches up from edition 11",
      "SHA256SUMS: 6 files listed, 748 bytes",
    ]

    write_file("out/{name}/note.txt", "Someone else's.\n")
    before = folder("out")
    expect run_history(next, "--checksums --force") == not_a_file(name)
    expect folder("out") == before
    expect run_history(example, "--checksums") == first
    expect folder("out") == before
  })
}

// Each pair picks a name, and one of the `non_files` to put there.
type SomeObstacles = List<(u8, u8)> where it.size <= 3

test "what isn't a file stops a build that needs its name at the start, and no other build" (
  obstacles: SomeObstacles,
  is_rerun: Bool,
  is_shared: Bool,
  is_forced: Bool,
) with scenarios {
  options = "--budget 1MB --checksums {if is_shared { "--shared" } else { "" }}"
  with_tool(() => {
    fresh = run_command("later fresh {options}")
    expect run_command("{if is_rerun { "later" } else { "earlier" }} out {options}").exit_code == 0
    names = (
      folder("fresh").keys() + folder("out").keys() + ["fr.index.{"0f".repeat(32)}.jsonl"]
    ).filter(name => name.ends_with(".jsonl"))
    planted = Map.of(obstacles, ((name_at, obstacle_at)) => {
      (names[name_at % names.size], non_files[obstacle_at % non_files.size])
    })

    for name, obstacle in planted { plant(obstacle, name) }
    before = folder("out")

    result = run_command("later out {options} {if is_forced { "--force" } else { "" }}")
    if planted.keys().sorted().first_where(name => folder("fresh").has(name)) is some(needed) {
      expect result == not_a_file(needed) and folder("out") == before
      for name, obstacle in planted { expect kind_at(name) == obstacle.kind() }
    } else {
      for name, obstacle in planted {
        expect kind_at(name) == if obstacle.kind() == :folder { :folder } else { none }
        if obstacle == :full_folder { write_file("fresh/{name}/page", "mine") }
      }

      expect result == fresh and folder("out") == folder("fresh")
    }
  })
}

test "the first name by its bytes is reported, between the other checks" with scenarios {
  history_text = model.history_text(model.events_of(later)).replace(`"de"`, `"pt-br"`)
  with_tool(() => {
    write_file("history", history_text)
    build("history out --language pt")
    names = folder("out").keys().filter(name => name.ends_with(".jsonl")).sorted()
    expect names[0].starts_with("pt-br.changes.")
    for name in names { plant(:broken_link, name) }

    command = "history out --budget 1MB --language pt --checksums"
    write_file("out/copy.guide.json", folder("out")["pt.guide.json"])
    expect run_command(command) == not_a_file(names[0])
    write_file("out/SHA256SUMS", "mine")
    expect run_command(command)
      == refusal(3, "SHA256SUMS isn't a catalog's list, so move it out of the way")
    write_file("out/pt.guide.json", "mine")
    expect run_command(command)
      == refusal(3, "pt.guide.json isn't a catalog's guide, so move it out of the way")
  })
}

test "a damaged guide and someone else's list each stop just the builds that need their names"
    with scenarios {
  without_dutch = first_lines(tides, 6)
  with_tool(() => {
    write_file("out/SHA256SUMS", "{"ab".repeat(32)}  apks/tides-1.0.apk\n")
    write_file("out/nl.guide.json", `{"edition":7,"date":"2027-04-`)
    before = folder("out")
    expect run_history(tides, "--checksums --force", "20kB")
      == refusal(3, "nl.guide.json isn't a catalog's guide, so move it out of the way")
    expect run_history(without_dutch, "--checksums --force", "20kB")
      == refusal(3, "SHA256SUMS isn't a catalog's list, so move it out of the way")
    expect folder("out") == before

    expect run_history(without_dutch, "", "20kB").stdout.lines() == [
      "edition 6 of 2027-04-01: 1,108 of 20,000 bytes",
      "en: index of 932 bytes, 0 change files, catches up from edition 6",
    ]

    for name, contents in before { expect folder("out").get(name) == contents }
  })
}
