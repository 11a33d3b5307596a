// Makes the names of the catalog's files, and tells them from the other names on a mirror. Claims
// spell the names out for themselves, so that one slip can't change both.
import codec
import sha256
import ./history

// The list of checksums, which is the only file that belongs to no language.
pub const list_name = "SHA256SUMS"

pub fn guide_name(language: Str) -> Text { "{language}.guide.json" }

pub type DataKind = index | changes

// The name has the hash of the contents, so no cache can serve an old file for a new guide, and a
// build never alters a file that the previous guide names.
pub fn data_name(language: Str, kind: DataKind, hash: Str) -> Text {
  "{language}.{kind.name}.{hash}.jsonl"
}

pub fn hash_of(contents: Str) -> Text { codec.hex(sha256.sha256(contents)) }

// Every hash has this length, so it stands in for one where only a size matters.
pub const placeholder_hash: Text = "0".repeat(64)

pub type FileKind = guide | data | list | foreign

// A name alone doesn't make a file a guide or a list.
pub fn kind_of(name: Str) -> FileKind {
  claim (result == :list) == (name == list_name)

  if name == list_name { return :list }
  match name.split('.').list() {
    [language, "guide", "json"] if history.is_language(language) => :guide
    [language, "index" | "changes", hash, "jsonl"]
      if history.is_language(language) and history.is_sha256(hash) => :data
    else => :foreign
  }
}

// Returns the tag in the name of a guide, an index or a change file.
pub fn language_of(name: Str) -> Str { name.cut('.').0 }

pub fn is_index(name: Str) -> Bool { name.contains(".index.") }

pub fn has_hash(name: Str, hash: Str) -> Bool { name.ends_with(".{hash}.jsonl") }

// The language in the name plays no part, since a phone only checks the hash.
pub fn is_index_with_hash(name: Str, hash: Str) -> Bool { name.ends_with(".index.{hash}.jsonl") }
