// A phone, which knows only the bytes on a mirror and none of the program's types.
import codec
import json
import sha256
import ./model { Dated }

pub type Mirror = Map<Text, Text>

fn download(mirror: Mirror, link: json.Node) -> Text {
  name = link.at("file").text()
  contents = mirror.get(name) else panic("the guide names {name}, which is missing")
  expect contents.size == link.at("bytes").int()
  expect name.ends_with(".{codec.hex(sha256.sha256(contents))}.jsonl")
  contents
}

fn apply(edit lines: Map<Text, Text>, file: Str) {
  for line in file.lines() {
    change = json.parse(line)
    id = change.at("id").text()
    if change.at("entry").has_value() { lines[id] = "{line}\n" } else { lines.swap_remove(id) }
  }
}

// Returns the sorted lines that are left once each file's have been put in place of those before.
fn merged(files: [Text]) -> Text {
  var lines = Map<Text, Text>()
  for file in files { apply(edit lines, file) }
  lines.keys().sorted().map(id => lines[id]).join("")
}

// This never falls back on the index, as a real phone does when the result has the wrong hash.
fn follow(mirror: Mirror, links: json.Node, edition: Int, held: Text) -> Text {
  index = download(mirror, links.at("index"))
  if edition < links.at("changes_since").int() { return index }

  var files = List<Text>()
  for link in links.at("changes").items() {
    if link.at("until").int() > edition { files.push(download(mirror, link)) }
  }

  expect files.sum(file => file.size) <= index.size
  updated = merged([held] + files)
  expect updated == index
  updated
}

fn follow_both(mirror: Mirror, guide: json.Node, language: Str, seen: [Dated]) -> Text {
  shared_language = guide.at("shared").at("index").at("file").text().cut('.').0
  shared = model.index_text(seen, shared_language)
  own = model.own_text(seen, language, shared_language)

  // Should the language be whole again, the phone can carry on from its two parts.
  expect merged([shared, own]) == model.index_text(seen, language)
  merged([
    follow(mirror, guide.at("shared"), seen.size, shared),
    follow(mirror, guide.at("own"), seen.size, own),
  ])
}

// Checks that a phone at each edition ends up with the model's index, and that no part costs it
// more than that part's index.
pub fn check_every_edition(mirror: Mirror, language: Str, events: [Dated]) {
  guide = json.parse(mirror["{language}.guide.json"])
  expect guide.at("edition").int() == events.size
  expect guide.at("date").text() == "{events[events.size - 1].date}"

  current = model.index_text(events, language)
  for edition in 0..=events.size {
    index = if guide.at("shared").has_value() {
      follow_both(mirror, guide.root(), language, events[..edition])
    } else {
      follow(mirror, guide.root(), edition, model.index_text(events[..edition], language))
    }

    expect index == current
  }
}

// Each guide may be of any edition of these events, but has to work for every phone.
pub fn check_every_guide(mirror: Mirror, events: [Dated]) {
  expect mirror.any((name, _) => name.ends_with(".guide.json"))
  for name, contents in mirror {
    language = name.strip_suffix(".guide.json") else continue
    check_every_edition(mirror, language, events[..json.parse(contents).at("edition").int()])
  }
}
