// A phone, which knows only the bytes on a mirror and none of the program's types.
import codec
import json
import sha256
import ./model { Dated }

pub type Mirror = Map<Text, Text>

data Update { index: Text, downloaded_bytes: Int }

fn download(mirror: Mirror, link: json.Node) -> Text {
  name = link.at("file").text()
  contents = mirror.get(name) else panic("the guide names {name}, which is missing")
  expect contents.size == link.at("bytes").int()
  expect name.ends_with(".{codec.hex(sha256.sha256(contents))}.jsonl")
  contents
}

fn apply(edit lines: Map<Text, Text>, file: Str) {
  for line in file.lines() {
    change = json.parse(line)
    id = change.at("id").text()
    if change.at("entry").has_value() { lines[id] = "{line}\n" } else { lines.swap_remove(id) }
  }
}

// This never falls back on the index, as a real phone does when the result has the wrong hash.
fn follow(mirror: Mirror, guide: json.Node, edition: Int, held: Str) -> Update {
  if edition < guide.at("changes_since").int() {
    index = download(mirror, guide.at("index"))
    return Update { index, downloaded_bytes: index.size }
  }

  var lines = Map<Text, Text>(), downloaded_bytes = 0
  apply(edit lines, held)
  for link in guide.at("changes").items() {
    if link.at("until").int() <= edition { continue }
    file = download(mirror, link)
    downloaded_bytes += file.size
    apply(edit lines, file)
  }

  Update { index: lines.keys().sorted().map(id => lines[id]).join(""), downloaded_bytes }
}

// Checks that a phone at each edition ends up with the model's index, for no more than its size.
pub fn check_every_edition(mirror: Mirror, language: Str, events: [Dated]) {
  guide = json.parse(mirror["{language}.guide.json"])
  expect guide.at("edition").int() == events.size
  expect guide.at("date").text() == "{events[events.size - 1].date}"

  current = model.index_text(events, language)
  for edition in 0..=events.size {
    update = follow(mirror, guide.root(), edition, model.index_text(events[..edition], language))
    expect update.index == current
    expect update.downloaded_bytes <= current.size
  }
}

// Each guide may be of any edition of these events, but has to work for every phone.
pub fn check_every_guide(mirror: Mirror, events: [Dated]) {
  expect mirror.any((name, _) => name.ends_with(".guide.json"))
  for name, contents in mirror {
    language = name.strip_suffix(".guide.json") else continue
    check_every_edition(mirror, language, events[..json.parse(contents).at("edition").int()])
  }
}
