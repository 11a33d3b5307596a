// Unless it's forced, a build doesn't take a language back, change its past or remove it.
import server/scenarios { CommandResult, remove_file, run_command, write_file }
import /src/fixtures { example }
import /src/main { build, conflict, first_lines, folder, release_line, run_history, with_tool }
import /src/model { Dated, Step }
import ./strangers { Stranger, kind_at, non_files, plant, write_link }

test "a stale or different history, or a wrong language, doesn't undo the example" with scenarios {
  forked = first_lines(example, 11)
    + release_line("maps", "3.3")
    + release_line("radio", "1.0")
    + release_line("notes", "1.2")
  mismatch = conflict("the history doesn't match edition 13 in de.guide.json")
  with_tool(() => {
    expect run_history(example).exit_code == 0
    before = folder("out")
    expect run_history(first_lines(example, 9))
      == conflict("the history ends at edition 9, but edition 13 is published")
    expect run_history(forked) == mismatch
    expect run_history(example.replace("Notizen", "Notizblock")) == mismatch
    expect run_history(example + release_line("radio", "1.0"), "--language fr")
      == conflict("en.guide.json would be removed")
    expect folder("out") == before
  })
}

test "an edit that leaves the index alike is accepted, and a rollback is if it's forced"
    with scenarios {
  edited = example.replace("Light the way", "Lights the way") + release_line("radio", "1.0")
  with_tool(() => {
    first = run_history(example)
    expect first.stdout.lines() == [
      "edition 13 of 2027-01-08: 2,822 of 5,000 bytes",
      "de: index of 1,066 bytes, 1 change file, catches up from edition 11",
      "en: index of 1,064 bytes, 1 change file, catches up from edition 11",
    ]

    expect run_history(edited).stdout.lines() == [
      "edition 14 of 2027-01-09: 3,564 of 5,000 bytes",
      "de: index of 1,251 bytes, 1 change file, catches up from edition 11",
      "en: index of 1,249 bytes, 1 change file, catches up from edition 11",
    ]

    expect run_history(first_lines(example, 9), "--force").stdout.lines() == [
      "edition 9 of 2027-01-02: 1,529 of 5,000 bytes",
      "en: index of 1,352 bytes, 0 change files, catches up from edition 9",
    ]

    expect run_history(example) == first
  })
}

test "a copy of a guide is only removed by force, and guides go by their whole names"
    with scenarios {
  with_tool(() => {
    build("later out")
    for tag in ["pt", "pt-br"] {
      write_file("out/{tag}.guide.json", folder("out")["en.guide.json"])
    }

    expect run_command("later out --budget 1MB") == conflict("pt-br.guide.json would be removed")
  })
}

type Tag = de | en | fr | user

// A guide that was built for `language` from some of the steps, and perhaps one more. It's under
// its own name, unless it's a copy. If it `shares` another language's files, it has two parts.
data Published {
  language: Tag,
  steps_dropped: u8,
  other_step: Step?,
  copied_to: Tag?,
  shares: Tag?,
}

type SomePublished = List<Published> where it.size <= 3

// What a guide has told the phones of its language.
data Promise { edition: Int, shared: Text?, index: Text }

fn promise_of(events: [Dated], language: Str, shared_language: Str?) -> Promise {
  other = shared_language else return Promise {
    edition: events.size,
    shared: none,
    index: model.index_text(events, language),
  }

  Promise {
    edition: events.size,
    shared: model.index_text(events, other),
    index: model.own_text(events, language, other),
  }
}

// Puts the guide and its files in the folder, and returns its name's language and its promise.
fn put_guide(steps: [Step], published: Published) -> (Text, Promise) {
  var own_steps = copy steps[..steps.size - published.steps_dropped % (steps.size + 1)]
  if published.other_step is some(step) { own_steps.push(step) }
  events = model.events_of(own_steps)
  language = published.language.name
  is_translated = events.any(event => event.step is :translate(_, to, _) and to.name == language)
  shared_language = if is_translated and published.shares != published.language {
    published.shares?.name
  } else {
    none
  }

  write_file("other", model.history_text(events))
  for name, _ in folder("source") { remove_file("source/{name}") }
  form = if shared_language is none { "" } else { "--shared" }
  build("other source --language {shared_language else language} {form}")

  name = (published.copied_to else published.language).name
  guide = folder("source")["{language}.guide.json"]
  write_file("out/{name}.guide.json", guide)
  for file, contents in folder("source") {
    if guide.contains(file) { write_file("out/{file}", contents) }
  }

  (name, promise_of(events, language, shared_language))
}

// A slow model of the refusals, for a build that publishes these languages.
fn broken_promise(
  promises: Map<Text, Promise>,
  events: [Dated],
  listing_language: Str,
  is_built: fn(Str) -> Bool,
) -> Text? {
  languages = promises.keys().sorted_by(language => "{language}.guide.json")
  for language in languages {
    edition = promises[language].edition
    if edition > events.size {
      return "the history ends at edition {events.size}, but edition {edition} is published"
    }
  }

  for language in languages {
    Promise { edition, shared, .. } = promises[language]
    shared_language = if shared is none { none } else { listing_language }
    if is_built(language)
        and promise_of(events[..edition], language, shared_language) != promises[language] {
      return "the history doesn't match edition {edition} in {language}.guide.json"
    }
  }

  "{try languages.first_where(language => not is_built(language))}.guide.json would be removed"
}

test "a build goes ahead just if it carries on from every guide in the folder" (
  steps: List<Step>,
  listing_language: Tag,
  guides: SomePublished,
  is_shared: Bool,
) with scenarios {
  with_tool(() => {
    events = model.events_of(steps)
    options =
      "--language {listing_language.name} --budget 1MB {if is_shared { "--shared" } else { "" }}"
    write_file("history", model.history_text(events))
    fresh = run_command("history fresh {options}")
    promises = Map.of(guides, published => put_guide(steps, published))
    before = folder("out")

    result = run_command("history out {options}")
    match broken_promise(
      promises,
      events,
      listing_language.name,
      language => folder("fresh").has("{language}.guide.json"),
    ) {
      some(message) => expect result == conflict(message) and folder("out") == before
      none => expect result == fresh and folder("out") == folder("fresh")
    }

    expect run_command("--force history out {options}") == fresh
    expect folder("out") == folder("fresh")
  })
}

fn damaged_guide(language: Str) -> CommandResult {
  conflict(
    "{language}.guide.json isn't a catalog's guide, and the files of {language} would be removed"
  )
}

test "a language whose guide is damaged or a link is only removed by force" with scenarios {
  is_link = each(true, false)
  with_tool(() => {
    expect run_history(example).exit_code == 0
    guide = folder("out")["en.guide.json"]
    if is_link {
      write_file("out/saved.json", guide)
      write_link("out/en.guide.json", "saved.json")
    } else {
      write_file("out/en.guide.json", guide[..100])
    }

    before = folder("out")
    expect run_history(example, "--language fr") == damaged_guide("en")
    expect folder("out") == before

    // Once its files are gone, the damaged guide stops nothing.
    for options in ["--language fr --force", "--language fr"] {
      expect run_history(example, options).stdout.lines() == [
        "edition 13 of 2027-01-08: 2,822 of 5,000 bytes",
        "de: index of 1,066 bytes, 1 change file, catches up from edition 11",
        "fr: index of 1,064 bytes, 1 change file, catches up from edition 11",
      ]

      expect not folder("out")
        .any((name, _) => name.starts_with("en.") and name.ends_with(".jsonl"))
      expect folder("out").get("en.guide.json") == before.get("en.guide.json")
      expect kind_at("en.guide.json") == if is_link { :link } else { :file }
    }
  })
}

test "without force, a language only loses its files if nothing has its guide's name" (
  stranger: Stranger?,
  has_index: Bool,
  has_changes: Bool,
  is_shared: Bool,
) with scenarios {
  with_tool(() => {
    build("earlier out --language fr {if is_shared { "--shared" } else { "" }}")
    match stranger {
      some(thing) => plant(thing, "fr.guide.json")
      none => remove_file("out/fr.guide.json")
    }

    for name, _ in folder("out") {
      if not has_index and name.starts_with("fr.index.") { remove_file("out/{name}") }
      if not has_changes and name.starts_with("fr.changes.") { remove_file("out/{name}") }
    }

    before = folder("out")
    kind = kind_at("fr.guide.json")
    result = run_command("later out --budget 1MB")
    expect kind_at("fr.guide.json") == kind
    if stranger is not none and (has_index or has_changes) {
      expect result == damaged_guide("fr") and folder("out") == before
    } else {
      expect result == run_command("later fresh --budget 1MB")
      var expected = folder("fresh")
      for path, contents in before {
        if path.starts_with("fr.guide.json") { expected[path] = contents }
      }

      expect folder("out") == expected
    }
  })
}

test "beside a damaged guide, a link counts as a language's file and a folder doesn't"
    with scenarios {
  obstacle = each(non_files)
  with_tool(() => {
    write_file("out/fr.guide.json", "damaged")
    plant(obstacle, "fr.index.{"0f".repeat(32)}.jsonl")
    expect run_command("later out --budget 1MB")
      == if obstacle.kind() == :folder {
        run_command("later fresh --budget 1MB")
      } else {
        damaged_guide("fr")
      }
  })
}

test "the first damaged guide by name is reported, after the other conflicts" with scenarios {
  with_tool(() => {
    build("later out")
    for tag in ["pt", "pt-br"] {
      write_file("out/{tag}.guide.json", "damaged")
      write_file("out/{tag}.index.{"0f".repeat(32)}.jsonl", "")
    }

    expect run_command("later out --budget 1MB --language fr")
      == conflict("en.guide.json would be removed")
    expect run_command("later out --budget 1MB") == damaged_guide("pt-br")
  })
}
