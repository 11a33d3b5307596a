// Makes one language's files: its index, its change files, and the guide that names them.
import codec
import json { Json }
import sha256
import time
import ./catalog { Change, Edition }
import ./ledger { Ledger }
import ./naming { DataKind }

// For proofs, an index or a change file remembers the changes that its lines were written from.
pub data File { name: Text, contents: Text, changes: ProofOnly<List<Change>> = proof_only([]) }

pub data IndexLink { file: Text, bytes: Size }
pub data ChangesLink { until: Edition, file: Text, bytes: Size }

// A phone at an edition before `changes_since` downloads the index. Any other phone downloads each
// change file whose `until` is after its edition, and applies them in any order.
pub data Part { index: IndexLink, changes_since: Edition, changes: List<ChangesLink> }

// `own` links to the language's own files. If there's a `shared` part, they hold only the lines
// that differ from it, and otherwise the whole index.
pub data Guide { edition: Edition, date: time.Date, shared: Part?, own: Part }

// These are the two forms that a guide is written in.
data TwoPartGuide { edition: Edition, date: time.Date, shared: Part, own: Part }

data WholeGuide {
  edition: Edition,
  date: time.Date,
  index: IndexLink,
  changes_since: Edition,
  changes: List<ChangesLink>,
}

ChangesLink is Json
TwoPartGuide is Json { is_saved = true }
WholeGuide is Json { is_saved = true }

fn TwoPartGuide.of(guide: Guide, shared: Part) -> TwoPartGuide {
  TwoPartGuide { edition: guide.edition, date: guide.date, shared, own: guide.own }
}

fn TwoPartGuide.guide(self) -> Guide {
  Guide { edition: @edition, date: @date, shared: @shared, own: @own }
}

fn WholeGuide.of(guide: Guide) -> WholeGuide {
  Part { index, changes_since, changes } = guide.own
  WholeGuide { edition: guide.edition, date: guide.date, index, changes_since, changes }
}

fn WholeGuide.guide(self) -> Guide {
  own = Part { index: @index, changes_since: @changes_since, changes: @changes }
  Guide { edition: @edition, date: @date, shared: none, own }
}

pub data Current { edition: Edition, date: time.Date }

spec fn download_bytes(links: Part, edition: Int) -> Int {
  if edition < links.changes_since { return links.index.bytes }
  links.changes.sum(link => if link.until > edition { link.bytes } else { 0 })
}

// True if the file's bytes are the lines of its changes, and its name has their hash.
spec fn is_data_file(file: File, language: Str, kind: Str) -> Bool {
  ledger.spells_lines(file.contents, file.changes)
    and file.name == "{language}.{kind}.{codec.hex_of(sha256.sha256_of(file.contents))}.jsonl"
}

pub type Bundle {
  pub readonly language: Text,
  pub readonly guide: Guide,
  pub readonly index: File,
  pub readonly change_files: List<File>,
}
  claim is_data_file(@index, @language, "index")
  claim every file in @change_files { is_data_file(file, @language, "changes") }

  // The guide's own part names just the bundle's files, with their true sizes.
  claim @guide.own.index.file == @index.name and @guide.own.index.bytes == @index.contents.size
  claim @guide.own.changes.size == @change_files.size and every at, link in @guide.own.changes {
    link.file == @change_files[at].name and link.bytes == @change_files[at].contents.size
  }

  // No phone is sent to more of the bundle's bytes than its index has.
  claim every edition: Int { download_bytes(@guide.own, edition) <= @index.contents.size }

fn data_file(language: Str, kind: DataKind, changes: [Change]) -> File {
  claim result.changes == changes and is_data_file(result, language, kind.name)

  contents = ledger.text_of(changes)
  name = naming.data_name(language, kind, naming.hash_of(contents))
  File { name, contents, changes: proof_only(changes) }
}

pub spec fn is_from(latest: Ledger, file: File) -> Bool {
  every change in file.changes {
    any last in latest.latest { last.change == change }
  }
}

// True if each edit after `since` is in a file that every phone from before the edit downloads.
pub spec fn covers(latest: Ledger, since: Int, links: [ChangesLink], files: [File]) -> Bool {
  every last in latest.latest {
    last.edition <= since or any at in 0..min(links.size, files.size) {
      last.edition <= links[at].until and files[at].changes.has(last.change)
    }
  }
}

fn guide_text(guide: Guide) -> Text {
  shared = guide.shared else return json.encode(WholeGuide.of(guide)) + "\n"
  json.encode(TwoPartGuide.of(guide, shared)) + "\n"
}

// The smallest bundle, which sends every phone that's behind to the index.
pub fn Bundle.index_only(
  language: Str,
  current: Current,
  latest: Ledger,
  shared: Part? = none,
) -> Bundle {
  index = data_file(language, :index, latest.index())
  own = Part {
    index: IndexLink { file: index.name, bytes: index.contents.size },
    changes_since: latest.last_changed(),
    changes: [],
  }

  guide = Guide { edition: current.edition, date: current.date, shared, own }
  Bundle { language, guide, index, change_files: [] }
}

// Makes a change file for the span that follows each of the `starts`, which are newest first. It
// stops at a span whose phones would be better off with the index, or that doesn't fit the room.
pub fn Bundle.new(
  language: Str,
  current: Current,
  latest: Ledger,
  starts: [Edition],
  room: Size,
  shared: Part? = none,
) -> Bundle {
  claim result.language == language and result.guide.edition == current.edition
  claim result.guide.shared == shared
  claim result.index.changes == latest.index()
  claim result.guide.own.changes_since <= latest.last_changed()
  claim every link in result.guide.own.changes { link.until <= latest.last_changed() }
  claim every file in result.change_files { is_from(latest, file) }
  claim covers(
    latest, result.guide.own.changes_since, result.guide.own.changes, result.change_files,
  )
  claim result.bytes() <= Bundle.index_only(language, current, latest, shared).bytes() + room

  smallest = Bundle.index_only(language, current, latest, shared)
  max_bytes = smallest.bytes() + room
  Bundle { index, guide: first_guide, .. } = take smallest
  var guide = first_guide, change_files = List<File>(), total_bytes = 0
  for start in starts {
    invariant total_bytes == guide.own.changes.sum(link => link.bytes)
      and total_bytes <= index.contents.size
    invariant guide.own.changes.size == change_files.size and every at, link in guide.own.changes {
      link.file == change_files[at].name and link.bytes == change_files[at].contents.size
    }

    invariant guide_text(guide).size + index.contents.size + total_bytes <= max_bytes

    until = guide.own.changes_since
    if start >= until { panic("each span starts before the one that follows it") }
    file = data_file(language, :changes, latest.span(start, until))
    link = ChangesLink { until, file: file.name, bytes: file.contents.size }
    own = Part { ..guide.own, changes_since: start, changes: guide.own.changes + [link] }
    longer = Guide { ..guide, own }
    total_bytes += file.contents.size
    if total_bytes > index.contents.size { break }
    if guide_text(longer).size + index.contents.size + total_bytes > max_bytes { break }
    guide = longer
    change_files.push(file)
  }

  Bundle { language, guide, index, change_files }
}

// True if the bundles differ at most in their links to the shared part.
pub spec fn Bundle.has_own_part_of(self, other: Bundle) -> Bool {
  @language == other.language
    and @guide.edition == other.guide.edition
    and @guide.own == other.guide.own
    and identical(@index, other.index)
    and identical(@change_files, other.change_files)
}

// Gives a two-part guide new links to the shared part.
pub fn Bundle.relink(edit self, shared: Part) {
  claim @has_own_part_of(old self)
  claim @guide.shared == if old @guide.shared is none { none } else { shared }

  if @guide.shared is not none { @guide.shared = shared }
}

pub spec fn spells_guide(text: [u8], guide: Guide) -> Bool {
  text.last() == '\n' and match guide.shared {
    some(shared) => json.spells(text[..text.size - 1], TwoPartGuide.of(guide, shared))
    none => json.spells(text[..text.size - 1], WholeGuide.of(guide))
  }
}

// True if the bytes are the guide's JSON, however it's laid out.
pub spec fn holds(contents: [u8], guide: Guide) -> Bool {
  text = json.unmarked(contents)
  is_utf8(text) and match guide.shared {
    some(shared) => json.means(text, TwoPartGuide.of(guide, shared))
    none => json.means(text, WholeGuide.of(guide))
  }
}

pub spec fn holds_a_guide(contents: [u8]) -> Bool {
  any guide: Guide { holds(contents, guide) }
}

// A file that was found to hold a guide.
pub data FoundGuide { name: Text, guide: Guide }

pub fn parse_guide(contents: [u8]) -> Guide? {
  claim (result is not none) == holds_a_guide(contents)
  claim if result is some(guide) { holds(contents, guide) }

  json.decode<WholeGuide>(contents).guide() catch _ {
    json.decode<TwoPartGuide>(contents).guide() catch _ { return none }
  }
}

pub fn Part.names(self, file: Str) -> Bool {
  @index.file == file or @changes.any(link => link.file == file)
}

pub fn FoundGuide.names(self, file: Str) -> Bool {
  // The claims on removing files rely on this to overlook no link that a phone could follow.
  claim result or every links in [@guide.own, @guide.shared else @guide.own] {
    links.index.file != file and every link in links.changes { link.file != file }
  }

  @guide.own.names(file) or (@guide.shared is some(links) and links.names(file))
}

// Returns the name that the guide was published under, going by its index's.
pub fn Guide.own_name(self) -> Text { naming.guide_name(naming.language_of(@own.index.file)) }

pub fn Bundle.guide_file(self) -> File {
  claim holds_a_guide(result.contents)
  claim result.name == "{@language}.guide.json" and spells_guide(result.contents, @guide)

  File { name: naming.guide_name(@language), contents: guide_text(@guide) }
}

// Returns the names of the index and the change files.
pub fn Bundle.file_names(self) -> List<Text> {
  [copy @index.name] + @change_files.map(file => file.name)
}

pub fn Bundle.bytes(self) -> Int {
  claim result == ([@guide_file(), @index] + @change_files).sum(file => file.contents.size)

  guide_text(@guide).size + @index.contents.size + @change_files.sum(file => file.contents.size)
}

// Returns the most that one more change file could add to the guide, with its comma.
pub fn Bundle.max_link_bytes(self) -> Int {
  file = naming.data_name(@language, :changes, naming.placeholder_hash)
  json.encode(ChangesLink { until: @guide.edition, file, bytes: @guide.own.index.bytes }).size + 1
}
