// Reads the history, which has one JSON event on each line, oldest first.
import format
import json { Json }
import time

const app_id_bytes = ascii_set_where(c => c is 'a'..='z' | 'A'..='Z' | '0'..='9' | '.' | '_' | '-')
const language_bytes = ascii_set_where(c => c is 'a'..='z' | '0'..='9' | '-')
const hex_bytes = ascii_set("0123456789abcdef")

fn is_made_of(text: Str, allowed: AsciiSet) -> Bool {
  not text.is_empty() and text.skip(0, allowed) == text.size
}

const max_language_bytes = 64

// A tag is part of a file's name, so it has to be short, and has one spelling even on a mirror that
// ignores case.
pub fn is_language(text: Str) -> Bool {
  is_made_of(text, language_bytes) and text.bytes[0].is_letter() and text.size <= max_language_bytes
}

pub fn is_sha256(text: Str) -> Bool { text.size == 64 and is_made_of(text, hex_bytes) }

pub type AppId = Text where is_made_of(it, app_id_bytes), "must be letters, digits, '.', '_' or '-'"

pub type Language = Text
  where is_language(it), "must be a short lower-case tag, such as de or pt-br"

pub type Sha256 = Text where is_sha256(it), "must be 64 lower-case hex digits"
pub type Words = Text where not it.is_blank(), "can't be blank"

pub data Listing { name: Words, summary: Words, description: Words? = none, license: Words? = none }
pub data Release { version: Words, url: Words, bytes: Size, sha256: Sha256 }

pub data Translation {
  language: Language,
  name: Words? = none,
  summary: Words? = none,
  description: Words? = none,
}

// Withdraws one release, one translation, or the whole app if it names neither.
pub data Withdrawal { version: Words? = none, language: Language? = none }
  where version is none or language is none, "can name a version or a language, but not both"

pub type Action =
  | listing(Listing)
  | release(Release)
  | translation(Translation)
  | withdrawal(Withdrawal)

pub data Event { date: time.Date, app: AppId, action: Action, line_number: Int }

data EventLine { date: time.Date, app: AppId, action: format.Flat<Action> }

pub Listing is Json
Withdrawal is Json { null_is_none = false }  // A stray null mustn't withdraw the whole app.
Action is Json { tag = :member("type") }
EventLine is Json

pub data Mistake { line_number: Int, reason: Text }

pub fn parse(source: [u8]) -> List<Event> {
  claim if succeeds {
    every at in 1..result.size { result[at - 1].date <= result[at].date }
  }

  var events = List<Event>(), line_number = 0
  for line in source.split('\n') {
    line_number += 1
    if line.utf8() is some(text) and text.is_blank() { continue }
    parsed = json.decode_strict<EventLine>(line) catch e {
      // The decoder sees one line at a time, so its own line number would mislead.
      fail Mistake { line_number, reason: "{e}".trim_prefix("line 1: ") }
    }

    if events.last() is some(previous) and parsed.date < previous.date {
      fail Mistake { line_number, reason: "{parsed.date} is before the previous event's date" }
    }

    events.push(Event {
      date: parsed.date,
      app: parsed.app,
      action: parsed.action.value,
      line_number,
    })
  }

  events
}
