// What a guide tells a phone, and how that's written as JSON and read back.
import json { Json }
import time
import ./catalog { Edition }
import ./naming

pub data IndexLink { file: Text, bytes: Size }
pub data ChangesLink { until: Edition, file: Text, bytes: Size }

// A phone at an edition before `changes_since` downloads the index. Any other phone downloads each
// change file whose `until` is after its edition, and applies them in any order.
pub data Part { index: IndexLink, changes_since: Edition, changes: List<ChangesLink> }

// `own` links to the language's own files. If there's a `shared` part, they hold only the lines
// that differ from it, and otherwise the whole index.
pub data Guide { edition: Edition, date: time.Date, shared: Part?, own: Part }

// These are the two forms that a guide is written in.
data TwoPartGuide { edition: Edition, date: time.Date, shared: Part, own: Part }

data WholeGuide {
  edition: Edition,
  date: time.Date,
  index: IndexLink,
  changes_since: Edition,
  changes: List<ChangesLink>,
}

ChangesLink is Json
TwoPartGuide is Json { is_saved = true }
WholeGuide is Json { is_saved = true }

fn TwoPartGuide.of(guide: Guide, shared: Part) -> TwoPartGuide {
  TwoPartGuide { edition: guide.edition, date: guide.date, shared, own: guide.own }
}

fn TwoPartGuide.guide(self) -> Guide {
  Guide { edition: @edition, date: @date, shared: @shared, own: @own }
}

fn WholeGuide.of(guide: Guide) -> WholeGuide {
  Part { index, changes_since, changes } = guide.own
  WholeGuide { edition: guide.edition, date: guide.date, index, changes_since, changes }
}

fn WholeGuide.guide(self) -> Guide {
  own = Part { index: @index, changes_since: @changes_since, changes: @changes }
  Guide { edition: @edition, date: @date, shared: none, own }
}

pub fn Guide.text(self) -> Text {
  shared = @shared else return json.encode(WholeGuide.of(self)) + "\n"
  json.encode(TwoPartGuide.of(self, shared)) + "\n"
}

// Returns how much longer any whole guide gets as a two-part guide that shares this one's files.
pub fn Guide.bytes_to_share(self) -> Size {
  Guide { ..self, shared: @own }.text().size - @text().size
}

pub spec fn spells_guide(text: [u8], guide: Guide) -> Bool {
  text.last() == '\n' and match guide.shared {
    some(shared) => json.spells(text[..text.size - 1], TwoPartGuide.of(guide, shared))
    none => json.spells(text[..text.size - 1], WholeGuide.of(guide))
  }
}

// True if the bytes are the guide's JSON, however it's laid out.
pub spec fn holds(contents: [u8], guide: Guide) -> Bool {
  text = json.unmarked(contents)
  is_utf8(text) and match guide.shared {
    some(shared) => json.means(text, TwoPartGuide.of(guide, shared))
    none => json.means(text, WholeGuide.of(guide))
  }
}

pub spec fn holds_a_guide(contents: [u8]) -> Bool {
  any guide: Guide { holds(contents, guide) }
}

pub fn parse_guide(contents: [u8]) -> Guide? {
  claim (result is not none) == holds_a_guide(contents)
  claim if result is some(guide) { holds(contents, guide) }

  json.decode<WholeGuide>(contents).guide() catch _ {
    json.decode<TwoPartGuide>(contents).guide() catch _ { return none }
  }
}

pub fn Part.links_to(self, file: Str) -> Bool {
  @index.file == file or @changes.any(link => link.file == file)
}

pub fn Guide.links_to(self, file: Str) -> Bool {
  // The claims on removing files rely on this to overlook no link that a phone could follow.
  claim result or every part in [@own, @shared else @own] {
    part.index.file != file and every link in part.changes { link.file != file }
  }

  @own.links_to(file) or (@shared is some(part) and part.links_to(file))
}

// Returns the name that the guide was published under, going by its index's.
pub fn Guide.own_name(self) -> Text { naming.guide_name(naming.language_of(@own.index.file)) }
