// With --checksums, a build publishes a true SHA256SUMS, and no build leaves a stale one.
import server/scenarios { remove_file, run_command, write_file }
import /src/fixtures { example, total_bytes }
import /src/main { build, conflict, first_lines, folder, refusal, run_history, with_tool }
import /src/volunteer

const birds: Str = embed "../../example/checksums.jsonl"

fn has_true_list() -> Bool {
  folder("out").get("SHA256SUMS") == volunteer.list_of(folder("out"))
}

test "each build writes the list afresh, and one without the option removes it" with scenarios {
  ninth: List<Str> = [
    "edition 9 of 2027-03-02: 4,184 of 20,000 bytes",
    "en: index of 1,224 bytes, 1 change file, catches up from edition 7",
    "pt: index of 1,222 bytes, 1 change file, catches up from edition 7",
    "SHA256SUMS: 6 files listed, 748 bytes",
  ]

  with_tool(() => {
    expect run_history(first_lines(birds, 7), "--checksums", "20kB").stdout.lines() == [
      "edition 7 of 2027-03-01: 3,252 of 20,000 bytes",
      "en: index of 1,224 bytes, 0 change files, catches up from edition 6",
      "pt: index of 1,222 bytes, 0 change files, catches up from edition 7",
      "SHA256SUMS: 4 files listed, 452 bytes",
    ]

    expect has_true_list()
    expect run_history(first_lines(birds, 9), "--checksums", "20kB").stdout.lines() == ninth
      and has_true_list()
    expect run_history(first_lines(birds, 11), "--shared --checksums", "20kB").stdout.lines() == [
      "edition 11 of 2027-03-02: 3,752 of 20,000 bytes",
      "en: index of 1,224 bytes, 1 change file, catches up from edition 7",
      "pt: own index of 292 bytes, 0 change files, catches up from edition 7",
      "pt-br: own index of 0 bytes, 0 change files, catches up from edition 11",
      "SHA256SUMS: 7 files listed, 832 bytes",
    ]

    expect run_history(first_lines(birds, 9), "--shared --checksums", "20kB")
      == conflict("the history ends at edition 9, but edition 11 is published")
    expect has_true_list()
    expect run_history(
      first_lines(birds, 9),
      "--shared --whole pt --force --checksums",
      "20kB",
    ).stdout.lines() == ninth
    expect has_true_list()
    expect run_history(first_lines(birds, 9), "", "20kB").stdout.lines()
      == ["edition 9 of 2027-03-02: 3,436 of 20,000 bytes", ninth[1], ninth[2]]
    expect not folder("out").has("SHA256SUMS")
  })
}

test "other people's files aren't listed" with scenarios {
  with_tool(() => {
    write_file("history", birds.lines()[4])
    write_file("out/README.txt", "Hosted by volunteers.\n")
    write_file("out/apks/level-1.0.apk", "an app\n")
    expect run_command("history out --budget 20kB --language fr --checksums").stdout.lines() == [
      "edition 1 of 2027-03-01: 487 of 20,000 bytes",
      "fr: index of 86 bytes, 0 change files, catches up from edition 1",
      "SHA256SUMS: 2 files listed, 226 bytes",
    ]

    ours = folder("out").filter((name, _) => name.starts_with("fr."))
    expect folder("out")["SHA256SUMS"] == volunteer.list_of(ours)
  })
}

test "someone else's list is kept, and only stops a build that needs its name" with scenarios {
  apps = "{"0f".repeat(32)}  apks/maps-1.0.apk\n"
  with_tool(() => {
    build("earlier out --checksums")
    (name, contents) = each<(Str, Text)>(
      ("SHA256SUMS", apps),
      ("SHA256SUMS", folder("out")["SHA256SUMS"] + apps),
      ("SHA256SUMS", ""),
      ("SHA256SUMS/page", "mine"),
    )

    remove_file("out/SHA256SUMS")
    write_file("out/{name}", contents)
    before = folder("out")
    for options in ["", "--force"] {
      expect run_command("later out --budget 1MB --checksums {options}")
        == refusal(3, "SHA256SUMS isn't a catalog's list, so move it out of the way")
    }

    expect folder("out") == before
    expect run_command("later out --budget 1MB") == run_command("later fresh --budget 1MB")
    write_file("fresh/{name}", contents)
    expect folder("out") == folder("fresh")
  })
}

test "a list that's out of date is still the catalog's" with scenarios {
  options = each("", "--checksums")
  with_tool(() => {
    build("earlier old --language fr --checksums")
    build("earlier out")
    write_file("out/SHA256SUMS", folder("old")["SHA256SUMS"])
    build("later out {options}")
    build("later fresh {options}")
    expect folder("out") == folder("fresh")
  })
}

test "the budget has to hold the list too, and a refused build keeps the old one" with scenarios {
  with_tool(() => {
    build("later out --checksums")
    before = folder("out")
    expect run_command("later out --budget 1957 --checksums")
      == refusal(1, "the budget is too small: the indexes and guides need 1958 bytes")
    expect run_command("later out --budget 1505").exit_code == 1
    expect run_command("earlier out --budget 1MB").exit_code == 1
    expect folder("out") == before

    expect run_command("later out --budget 1958 --checksums").exit_code == 0 and has_true_list()
    expect total_bytes(folder("out")) == 1958
  })
}
