// Generated histories, and a slow model of what the index holds after them.
import json
import time

// With so few values, random steps often name the same thing. The last two apps sort between maps
// and its releases.
pub table App | id: Str {
  notes       | "notes"
  maps        | "maps"
  maps_beta   | "maps.beta"
  maps_lite   | "maps-lite"
}

pub type Version = v1 | v2 | v3
pub type Tag = de | fr

// Which optional fields a listing or a translation has, and how its texts end.
pub table Wording | ending: Str  | fields: [Str] {
  plain           | ""           | ["name"]
  odd             | " \"ö\"\n"   | ["name"]
  brief           | " in brief"  | ["summary", "license"]
  long            | " at length" | ["description"]
  full            | " in full"   | ["name", "summary", "description", "license"]
  bare            | " at least"  | []
}

pub type Step =
  | list(App, Wording)
  | release(App, Version, Wording)
  | translate(App, Tag, Wording)
  | withdraw(App)
  | withdraw_release(App, Version)
  | withdraw_translation(App, Tag)
  | next_day

// Each step that's kept is one event, so edition N is what the first N lead to.
pub data Dated { date: time.Date, step: Step }

// A field's name and its text.
type Field = (Text, Text)

fn listing_fields(wording: Wording) -> List<Field> {
  all: [(Str, Str)] = [
    ("name", "Name"),
    ("summary", "Summary"),
    ("description", "About"),
    ("license", "MIT"),
  ]
  all
    .filter(((name, _)) => name is "name" | "summary" or wording.fields.has(name))
    .map(((name, text)) => ("{name}", "{text}{wording.ending}"))
}

fn translation_fields(tag: Tag, wording: Wording) -> List<Field> {
  wording.fields
    .filter(name => name != "license")
    .map(name => ("{name}", "{tag.name}{name[..1]}{wording.ending}"))
}

fn members(fields: [Field]) -> Text {
  fields.map(((name, text)) => ",\"{name}\":{json.quote(text)}").join("")
}

// Returns the events that count for an app, which are those since it was last withdrawn.
fn since_withdrawal(events: [Dated], app: App) -> [Dated] {
  at = events.find_last_where(event => event.step == :withdraw(app)) else return events
  events[at + 1..]
}

fn listing_of(events: [Dated], app: App) -> Wording? {
  for _, event in reverse since_withdrawal(events, app) {
    if event.step is :list(listed, wording) and listed == app { return wording }
  }

  none
}

fn release_of(events: [Dated], app: App, version: Version) -> (time.Date, Wording)? {
  for _, event in reverse since_withdrawal(events, app) {
    if event.step == :withdraw_release(app, version) { return none }
    if event.step is :release(of, released, wording) and of == app and released == version {
      return (event.date, wording)
    }
  }

  none
}

fn translation_of(events: [Dated], app: App, tag: Tag) -> Wording? {
  for _, event in reverse since_withdrawal(events, app) {
    if event.step == :withdraw_translation(app, tag) { return none }
    if event.step is :translate(of, to, wording) and of == app and to == tag { return wording }
  }

  none
}

pub fn is_allowed(events: [Dated], step: Step) -> Bool {
  match step {
    :list(_, _) | :next_day => true
    :release(app, _, _) | :translate(app, _, _) | :withdraw(app) =>
      listing_of(events, app) is not none
    :withdraw_release(app, version) => release_of(events, app, version) is not none
    :withdraw_translation(app, tag) => translation_of(events, app, tag) is not none
  }
}

// Lists two apps, so that there's something to change, and then takes the steps that are allowed.
// Any other app is listed when it first gets a release or a translation.
pub fn events_of(steps: [Step]) -> List<Dated> {
  var date = time.Date.from_day_number(20_000)
  var events = [App.notes, :maps].map(app => Dated { date, step: :list(app, :plain) })
  for step in steps {
    if step is :release(app, _, _) | :translate(app, _, _)
        and not events.any(event => event.step is :list(listed, _) and listed == app) {
      events.push(Dated { date, step: :list(app, :full) })
    }

    if step is :next_day {
      date = date.plus_days(1) else panic("the year is in range")
    } else if is_allowed(events, step) {
      events.push(Dated { date, step })
    }
  }

  events
}

fn download_members(wording: Wording) -> Text {
  members([("url", "app.apk{wording.ending}")])
    + `,"bytes":7`
    + members([("sha256", "0f".repeat(32))])
}

fn line_of(event: Dated) -> Text {
  (kind, app, rest) = match event.step {
    :list(app, wording) => ("listing", app, members(listing_fields(wording)))
    :release(app, version, wording) =>
      ("release", app, members([("version", version.name)]) + download_members(wording))
    :translate(app, tag, wording) => (
      "translation",
      app,
      members([("language", tag.name)]) + members(translation_fields(tag, wording)),
    )
    :withdraw(app) => ("withdrawal", app, "")
    :withdraw_release(app, version) => ("withdrawal", app, members([("version", version.name)]))
    :withdraw_translation(app, tag) => ("withdrawal", app, members([("language", tag.name)]))
    :next_day => panic("that isn't an event")
  }

  "\{\"date\":\"{event.date}\",\"type\":\"{kind}\",\"app\":\"{app.id}\"{rest}}\n"
}

pub fn history_text(events: [Dated]) -> Text { events.map(event => line_of(event)).join("") }

fn index_line(id: Str, kind: Str, rest: Str) -> Text {
  "\{\"id\":\"{id}\",\"entry\":\{\"type\":\"{kind}\"{rest}}}\n"
}

fn translated(listing: [Field], translation: [Field]) -> List<Field> {
  names: [Str] = ["name", "summary", "description", "license"]
  names.filter_map(name => (translation + listing).first_where(field => field.0 == name))
}

// Returns the bytes of a language's full index after these events.
pub fn index_text(events: [Dated], language: Str) -> Text {
  var lines = List<(Text, Text)>()
  for app in App.all {
    var fields = listing_fields(listing_of(events, app) else continue)
    if Tag.from_name(language) is some(tag) and translation_of(events, app, tag) is some(wording) {
      fields = translated(fields, translation_fields(tag, wording))
    }

    lines.push((app.id, index_line(app.id, "listing", members(fields))))
    for version in Version.all {
      (date, wording) = release_of(events, app, version) else continue
      id = "{app.id}/{version.name}"
      rest = members([("date", "{date}")]) + download_members(wording)
      lines.push((id, index_line(id, "release", rest)))
    }
  }

  lines.sorted_by(((id, _)) => copy id.bytes).map(((_, line)) => line).join("")
}

// Returns the lines of a language's full index that aren't in the shared language's.
pub fn own_text(events: [Dated], language: Str, shared_language: Str) -> Text {
  shared = index_text(events, shared_language)
  whole = index_text(events, language)
  whole.lines().filter(line => not shared.lines().has(line)).map(line => "{line}\n").join("")
}
