// Makes the list that `sha256sum -c` checks a mirror against.
import codec
import sha256
import ./bundle { Bundle, File }
import ./history

pub const file_name = "SHA256SUMS"

data Line { hash: Text, name: Text }

pub data Checksums { text: Text, file_count: Size }

fn Line.of(file: File) -> Line {
  Line { hash: codec.hex(sha256.sha256(file.contents)), name: file.name }
}

fn Line.text(self) -> Text { "{@hash}  {@name}\n" }

// Returns what a file of this name adds to the list.
pub fn line_bytes(name: Str) -> Size { Line.of(File { name, contents: "" }).text().size }

// A bundle holds only its own files, so a shared one is listed once.
pub fn Checksums.of(bundles: [Bundle]) -> Checksums {
  var lines = List<Line>()
  for made in bundles {
    lines.push(Line.of(made.guide_file()))
    lines.push(Line.of(made.index))
    for file in made.change_files { lines.push(Line.of(file)) }
  }

  lines.sort_by(line => line.name[..])
  Checksums { text: lines.map(line => line.text()).join(""), file_count: lines.size }
}

// Returns the name in a line that a build could have written.
fn listed_name(line: Str) -> Str? {
  (hash, some(name)) = line.cut_text("  ") else return none
  kind = bundle.kind_of(name)
  is_ours = kind == :guide or (kind == :data and name.ends_with(".{hash}.jsonl"))
  if is_ours and history.is_sha256(hash) { name } else { none }
}

// True if a build could have written this. Volunteers may have a list of their own by the same
// name, even of some of the catalog's files. The folder plays no part, so a list that's out of date
// counts.
pub fn is_list(contents: [u8]) -> Bool {
  text = contents.utf8()?.strip_suffix("\n") else return false
  var names = List<Str>()
  for line in text.split('\n') { names.push(listed_name(line) else return false) }

  names.is_sorted() and names.chunks_by(name => name.cut('.').0).all(of_language => {
    of_language.count(name => name.ends_with(".guide.json")) == 1
      and of_language.count(name => name.contains(".index.")) == 1
  })
}
