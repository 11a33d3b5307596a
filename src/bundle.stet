// Makes one language's files: its index, its change files, and the guide that names them.
import codec
import json
import sha256
import time
import ./catalog { Change, Edition }
import ./guide_format { ChangesLink, Guide, IndexLink, Part }
import ./ledger { Ledger }
import ./naming { DataKind }

// For proofs, an index or a change file remembers the changes that its lines were written from.
pub data File { name: Text, contents: Text, changes: ProofOnly<List<Change>> = proof_only([]) }

pub data Current { edition: Edition, date: time.Date }

spec fn download_bytes(links: Part, edition: Int) -> Int {
  if edition < links.changes_since { return links.index.bytes }
  links.changes.sum(link => if link.until > edition { link.bytes } else { 0 })
}

// True if the file's bytes are the lines of its changes, and its name has their hash.
spec fn is_data_file(file: File, language: Str, kind: Str) -> Bool {
  ledger.spells_lines(file.contents, file.changes)
    and file.name == "{language}.{kind}.{codec.hex_of(sha256.sha256_of(file.contents))}.jsonl"
}

pub type Bundle {
  pub readonly language: Text,
  pub readonly guide: Guide,
  pub readonly index: File,
  pub readonly change_files: List<File>,
}
  claim is_data_file(@index, @language, "index")
  claim every file in @change_files { is_data_file(file, @language, "changes") }

  // The guide's own part names just the bundle's files, with their true sizes.
  claim @guide.own.index.file == @index.name and @guide.own.index.bytes == @index.contents.size
  claim @guide.own.changes.size == @change_files.size and every at, link in @guide.own.changes {
    link.file == @change_files[at].name and link.bytes == @change_files[at].contents.size
  }

  // No phone is sent to more of the bundle's bytes than its index has.
  claim every edition: Int { download_bytes(@guide.own, edition) <= @index.contents.size }

fn data_file(language: Str, kind: DataKind, changes: [Change]) -> File {
  claim result.changes == changes and is_data_file(result, language, kind.name)

  contents = ledger.text_of(changes)
  name = naming.data_name(language, kind, naming.hash_of(contents))
  File { name, contents, changes: proof_only(changes) }
}

pub spec fn is_from(ledger: Ledger, file: File) -> Bool {
  every change in file.changes {
    any last in ledger.last_edits { last.change == change }
  }
}

// True if each edit after `since` is in a file that every phone from before the edit downloads.
pub spec fn covers(ledger: Ledger, since: Int, links: [ChangesLink], files: [File]) -> Bool {
  every last in ledger.last_edits {
    last.edition <= since or any at in 0..min(links.size, files.size) {
      last.edition <= links[at].until and files[at].changes.has(last.change)
    }
  }
}

// The smallest bundle, which sends every phone that's behind to the index.
pub fn Bundle.index_only(language: Str, current: Current, ledger: Ledger) -> Bundle {
  index = data_file(language, :index, ledger.index())
  own = Part {
    index: IndexLink { file: index.name, bytes: index.contents.size },
    changes_since: ledger.last_changed(),
    changes: [],
  }

  guide = Guide { edition: current.edition, date: current.date, shared: none, own }
  Bundle { language, guide, index, change_files: [] }
}

// Makes a change file for the span that follows each of the `starts`, which are newest first. It
// stops at a span whose phones would be better off with the index, or that doesn't fit the room.
pub fn Bundle.new(
  language: Str,
  current: Current,
  ledger: Ledger,
  starts: [Edition],
  room: Size,
) -> Bundle {
  claim result.language == language and result.guide.edition == current.edition
  claim result.guide.shared is none
  claim result.index.changes == ledger.index()
  claim result.guide.own.changes_since <= ledger.last_changed()
  claim every link in result.guide.own.changes { link.until <= ledger.last_changed() }
  claim every file in result.change_files { is_from(ledger, file) }
  claim covers(
    ledger, result.guide.own.changes_since, result.guide.own.changes, result.change_files,
  )
  claim result.bytes() <= Bundle.index_only(language, current, ledger).bytes() + room

  smallest = Bundle.index_only(language, current, ledger)
  max_bytes = smallest.bytes() + room
  Bundle { index, guide: first_guide, .. } = take smallest
  var guide = first_guide, change_files = List<File>(), total_bytes = 0
  for start in starts {
    invariant total_bytes == guide.own.changes.sum(link => link.bytes)
      and total_bytes <= index.contents.size
    invariant guide.own.changes.size == change_files.size and every at, link in guide.own.changes {
      link.file == change_files[at].name and link.bytes == change_files[at].contents.size
    }

    invariant guide.text().size + index.contents.size + total_bytes <= max_bytes

    until = guide.own.changes_since
    if start >= until { panic("each span starts before the one that follows it") }
    file = data_file(language, :changes, ledger.span(start, until))
    link = ChangesLink { until, file: file.name, bytes: file.contents.size }
    own = Part { ..guide.own, changes_since: start, changes: guide.own.changes + [link] }

    longer = Guide { ..guide, own }
    total_bytes += file.contents.size
    if total_bytes > index.contents.size { break }
    if longer.text().size + index.contents.size + total_bytes > max_bytes { break }

    guide = longer
    change_files.push(file)
  }

  Bundle { language, guide, index, change_files }
}

// True if the bundles differ at most in their links to the shared part.
pub spec fn Bundle.has_own_part_of(self, other: Bundle) -> Bool {
  @language == other.language
    and @guide.edition == other.guide.edition
    and @guide.own == other.guide.own
    and identical(@index, other.index)
    and identical(@change_files, other.change_files)
}

// Makes the guide a two-part one.
pub fn Bundle.link_to(edit self, shared: Part) {
  claim @has_own_part_of(old self) and @guide.shared == shared

  @guide.shared = shared
}

pub fn Bundle.guide_file(self) -> File {
  claim guide_format.holds_a_guide(result.contents)
  claim result.name == "{@language}.guide.json"
    and guide_format.spells_guide(result.contents, @guide)

  File { name: naming.guide_name(@language), contents: @guide.text() }
}

// Returns the names of the index and the change files.
pub fn Bundle.file_names(self) -> List<Text> {
  [copy @index.name] + @change_files.map(file => file.name)
}

pub fn Bundle.bytes(self) -> Int {
  claim result == ([@guide_file(), @index] + @change_files).sum(file => file.contents.size)

  @guide.text().size + @index.contents.size + @change_files.sum(file => file.contents.size)
}

// Returns the most that one more change file could add to the guide, with its comma.
pub fn Bundle.max_link_bytes(self) -> Int {
  file = naming.data_name(@language, :changes, naming.placeholder_hash)
  json.encode(ChangesLink { until: @guide.edition, file, bytes: @guide.own.index.bytes }).size + 1
}
