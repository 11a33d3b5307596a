// Makes the list that `sha256sum -c` checks a mirror against.
import codec
import sha256
import ./bundle { Bundle, File }
import ./history
import ./naming

data Line { hash: Text, name: Text }

pub data Checksums { text: Text, file_count: Size }

fn Line.of(file: File) -> Line {
  Line { hash: naming.hash_of(file.contents), name: file.name }
}

fn Line.text(self) -> Text { "{@hash}  {@name}\n" }

fn line_bytes(name: Str) -> Size { Line { hash: naming.placeholder_hash, name }.text().size }

// Returns what a language's guide and index add to the list.
pub fn smallest_bytes(language: Str) -> Size {
  line_bytes(naming.guide_name(language))
    + line_bytes(naming.data_name(language, :index, naming.placeholder_hash))
}

// Returns what each of a language's change files adds to the list.
pub fn change_file_bytes(language: Str) -> Size {
  line_bytes(naming.data_name(language, :changes, naming.placeholder_hash))
}

spec fn is_line_of(line: Line, file: File) -> Bool {
  line.name == file.name and line.hash == codec.hex_of(sha256.sha256_of(file.contents))
}

spec fn files_of(bundle: Bundle) -> [File] {
  [bundle.guide_file(), bundle.index] + bundle.change_files
}

// True if there's a line for each of the bundles' files, and no other.
spec fn are_lines_of(lines: [Line], bundles: [Bundle]) -> Bool {
  lines.size == bundles.sum(bundle => 2 + bundle.change_files.size)
    and (every bundle in bundles {
      every file in files_of(bundle) {
        any line in lines { is_line_of(line, file) }
      }
    })
    and every line in lines {
      any bundle in bundles {
        any file in files_of(bundle) { is_line_of(line, file) }
      }
    }
}

// True if the text gives each of the bundles' files its true hash, in the order of their names.
pub spec fn Checksums.lists(self, bundles: [Bundle]) -> Bool {
  opaque

  any lines: List<Line> {
    are_lines_of(lines, bundles)
      and (every at in 1..lines.size { lines[at - 1].name.bytes <= lines[at].name.bytes })
      and @text == lines.map(line => "{line.hash}  {line.name}\n").join("")
      and @file_count == lines.size
  }
}

// A bundle holds only its own files, so a shared one is listed once.
fn lines_of(bundle: Bundle) -> List<Line> {
  claim result.size == files_of(bundle).size
    and every at, file in files_of(bundle) { is_line_of(result[at], file) }

  [Line.of(bundle.guide_file()), Line.of(bundle.index)]
    + bundle.change_files.map(file => Line.of(file))
}

pub fn Checksums.of(bundles: [Bundle]) -> Checksums {
  claim result.lists(bundles)

  var lines = List<Line>()
  for at, bundle in bundles {
    invariant are_lines_of(lines, bundles[..at])

    lines.append(lines_of(bundle))
  }

  lines.sort_by(line => line.name[..])
  prove are_lines_of(lines, bundles)
  prove every at in 1..lines.size { lines[at - 1].name.bytes <= lines[at].name.bytes }
  Checksums { text: lines.map(line => line.text()).join(""), file_count: lines.size }
}

// Returns the name in a line that a build could have written.
fn listed_name(line: Str) -> Str? {
  (hash, some(name)) = line.cut_text("  ") else return none
  kind = naming.kind_of(name)
  is_ours = kind == :guide or (kind == :data and naming.has_hash(name, hash))
  if is_ours and history.is_sha256(hash) { name } else { none }
}

// True if a build could have written this. Volunteers may have a list of their own by the same
// name, even of some of the catalog's files. The folder plays no part, so a list that's out of date
// counts.
pub fn is_list(contents: [u8]) -> Bool {
  text = contents.utf8()?.strip_suffix("\n") else return false
  var names = List<Str>()
  for line in text.split('\n') { names.push(listed_name(line) else return false) }

  names.is_sorted() and names.chunks_by(name => naming.language_of(name)).all(of_language => {
    of_language.count(name => naming.kind_of(name) == :guide) == 1
      and of_language.count(name => naming.is_index(name)) == 1
  })
}
