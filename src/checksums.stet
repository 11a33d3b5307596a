// Makes the list that `sha256sum -c` checks a mirror against.
import codec
import sha256
import ./bundle { Bundle, File }

pub const file_name = "SHA256SUMS"

data Line { hash: Text, name: Text }

pub data Checksums { text: Text, file_count: Size }

fn Line.of(file: File) -> Line {
  Line { hash: codec.hex(sha256.sha256(file.contents)), name: file.name }
}

fn Line.text(self) -> Text { "{@hash}  {@name}\n" }

// A bundle holds only its own files, so a shared one is listed once.
pub fn Checksums.of(bundles: [Bundle]) -> Checksums {
  var lines = List<Line>()
  for made in bundles {
    lines.push(Line.of(made.guide_file()))
    lines.push(Line.of(made.index))
    for file in made.change_files { lines.push(Line.of(file)) }
  }

  lines.sort_by(line => line.name[..])
  Checksums { text: lines.map(line => line.text()).join(""), file_count: lines.size }
}
