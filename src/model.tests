// Generated histories, and a slow model of what the index holds after them.
import json
import time

// With so few values, random steps often name the same thing.
pub type App = notes | maps
pub type Version = v1 | v2 | v3
pub type Tag = de | fr
pub type Wording = plain | odd

pub type Step =
  | list(App, Wording)
  | release(App, Version, Wording)
  | translate(App, Tag, Wording)
  | withdraw(App)
  | withdraw_release(App, Version)
  | withdraw_translation(App, Tag)
  | next_day

// Each step that's kept is one event, so edition N is what the first N lead to.
pub data Dated { date: time.Date, step: Step }

fn quoted(wording: Wording, text: Str) -> Text {
  json.quote(if wording is :odd { "{text} \"ö\"\n" } else { text })
}

// Returns the events that count for an app, which are those since it was last withdrawn.
fn since_withdrawal(events: [Dated], app: App) -> [Dated] {
  at = events.find_last_where(event => event.step == :withdraw(app)) else return events
  events[at + 1..]
}

fn listing_of(events: [Dated], app: App) -> Wording? {
  for _, event in reverse since_withdrawal(events, app) {
    if event.step is :list(listed, wording) and listed == app { return wording }
  }

  none
}

fn release_of(events: [Dated], app: App, version: Version) -> (time.Date, Wording)? {
  for _, event in reverse since_withdrawal(events, app) {
    if event.step == :withdraw_release(app, version) { return none }
    if event.step is :release(of, released, wording) and of == app and released == version {
      return (event.date, wording)
    }
  }

  none
}

fn translation_of(events: [Dated], app: App, tag: Tag) -> Wording? {
  for _, event in reverse since_withdrawal(events, app) {
    if event.step == :withdraw_translation(app, tag) { return none }
    if event.step is :translate(of, to, wording) and of == app and to == tag { return wording }
  }

  none
}

pub fn is_allowed(events: [Dated], step: Step) -> Bool {
  match step {
    :list(_, _) | :next_day => true
    :release(app, _, _) | :translate(app, _, _) | :withdraw(app) =>
      listing_of(events, app) is not none
    :withdraw_release(app, version) => release_of(events, app, version) is not none
    :withdraw_translation(app, tag) => translation_of(events, app, tag) is not none
  }
}

// Lists both apps, so that there's something to change, and then takes the steps that are allowed.
pub fn events_of(steps: [Step]) -> List<Dated> {
  var date = time.Date.from_day_number(20_000)
  var events = App.all.map(app => Dated { date, step: :list(app, :plain) })
  for step in steps {
    if step is :next_day {
      date = date.plus_days(1) else panic("the year is in range")
    } else if is_allowed(events, step) {
      events.push(Dated { date, step })
    }
  }

  events
}

fn download_fields(wording: Wording) -> Text {
  `"url":` + quoted(wording, "app.apk") + `,"bytes":7,"sha256":"` + "0f".repeat(32) + `"`
}

fn line_of(event: Dated) -> Text {
  (kind, app, fields) = match event.step {
    :list(app, wording) =>
      ("listing", app, `,"name":"Name","summary":` + quoted(wording, "Summary"))
    :release(app, version, wording) =>
      ("release", app, ",\"version\":\"{version.name}\",{download_fields(wording)}")
    :translate(app, tag, wording) =>
      ("translation", app, ",\"language\":\"{tag.name}\",\"name\":{quoted(wording, tag.name)}")
    :withdraw(app) => ("withdrawal", app, "")
    :withdraw_release(app, version) => ("withdrawal", app, ",\"version\":\"{version.name}\"")
    :withdraw_translation(app, tag) => ("withdrawal", app, ",\"language\":\"{tag.name}\"")
    :next_day => panic("that isn't an event")
  }

  "\{\"date\":\"{event.date}\",\"type\":\"{kind}\",\"app\":\"{app.name}\"{fields}}\n"
}

pub fn history_text(events: [Dated]) -> Text { events.map(event => line_of(event)).join("") }

fn index_line(id: Str, fields: Str) -> Text { "\{\"id\":\"{id}\",\"entry\":\{{fields}}}\n" }

// Returns the bytes of a language's full index after these events.
pub fn index_text(events: [Dated], language: Str) -> Text {
  var text = ""
  for app in App.all.sorted_by(app => app.name) {
    wording = listing_of(events, app) else continue
    var name = `"Name"`
    if Tag.from_name(language) is some(tag)
        and translation_of(events, app, tag) is some(translated) {
      name = quoted(translated, tag.name)
    }

    summary = quoted(wording, "Summary")
    text.add(index_line(app.name, "\"type\":\"listing\",\"name\":{name},\"summary\":{summary}"))
    for version in Version.all {
      (date, url) = release_of(events, app, version) else continue
      fields = "\"type\":\"release\",\"date\":\"{date}\",{download_fields(url)}"
      text.add(index_line("{app.name}/{version.name}", fields))
    }
  }

  text
}
