// Every guide works after a build that was cut short, or that ran beside another.
import server/scenarios { check_concurrent, run_command }
import /src/main { build, folder, later, with_tool }
import /src/model
import /src/phone
import /src/volunteer

test "every guide works after a kill, a power loss or a failing disk" with scenarios {
  with_tool(() => {
    build("earlier out --language fr")
    simulate(() => { _ = run_command("later out --budget 1MB --force") })
    expect folder("out").has("de.guide.json")
    phone.check_every_guide(folder("out"), model.events_of(later))

    // The next build clears up, even if it publishes something else.
    build("earlier out --language fr --force")
    build("earlier fresh --language fr")
    expect folder("out") == folder("fresh")
  })
}

test "a build that was cut short can be run again without force" with scenarios {
  with_tool(() => {
    build("earlier out")
    simulate(() => { _ = run_command("later out --budget 1MB") })
    build("later out")
    build("later fresh")
    expect folder("out") == folder("fresh")
  })
}

test "every guide works if a build is cut short as it changes their form" with scenarios {
  set_time_limit(120s)
  (first, second) = each(
    ("", "--shared"),
    ("--shared", ""),
    ("--shared", "--shared"),
    ("--shared --language fr", "--shared --force"),
  )

  with_tool(() => {
    build("earlier out {first}")
    simulate(() => { _ = run_command("later out --budget 1MB {second}") })
    expect folder("out").has("de.guide.json")
    phone.check_every_guide(folder("out"), model.events_of(later))

    build("later out {second}")
    build("later fresh {second}")
    expect folder("out") == folder("fresh")
  })
}

test "a build that's cut short leaves a true list or none, and the next clears up" with scenarios {
  set_time_limit(120s)
  options = each("", "--checksums", "--checksums --shared")
  with_tool(() => {
    build("earlier out --checksums")
    simulate(() => { _ = run_command("later out --budget 1MB {options}") })
    visible = folder("out").filter((name, _) => not name.starts_with("."))
    expect visible.get("SHA256SUMS") is not some(list) or list == volunteer.list_of(visible)

    build("later out {options}")
    build("later fresh {options}")
    expect folder("out") == folder("fresh")
  })
}

test "two builds at once act as if one ran after the other" (swapped: Bool) with scenarios {
  set_time_limit(120s)
  options = each("--language fr --force", "--language fr", "", "--shared", "--checksums")
  commands: List<Text> = ["earlier out --budget 1MB", "later out --budget 1MB {options}"]
  (first, second) = if swapped { (commands[1], commands[0]) } else { (commands[0], commands[1]) }
  with_tool(() => check_concurrent(first, second))
}
