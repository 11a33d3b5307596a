// A volunteer with sha256sum, who knows only the bytes on a mirror and none of the program's types.
import codec
import sha256
import ./phone { Mirror }

// Returns what the list should be for a mirror that has only the catalog's files.
pub fn list_of(mirror: Mirror) -> Text {
  var list = ""
  for name in mirror.keys().sorted_by(name => copy name.bytes) {
    if name != "SHA256SUMS" {
      list.add("{codec.hex(sha256.sha256(mirror[name]))}  {name}\n")
    }
  }

  list
}
