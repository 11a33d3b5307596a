const listing =
  `{"date":"2027-01-02","type":"listing","app":"notes","name":"Notes","summary":"Jot"}`

fn refusal(source: Str) -> Text {
  _ = parse(source) catch mistake { return "{mistake.line_number}: {mistake.reason}" }
  "accepted"
}

fn withdrawal(fields: Str) -> Text {
  `{"date":"2027-01-02","type":"withdrawal","app":"notes",` + fields + "}"
}

test "blank lines and CR LF are allowed, and lines keep their numbers" {
  events = parse("{listing}\r\n\r\n{withdrawal(`"version":"1.0"`)}")
  expect events.map(event => event.line_number) == [1, 3]
  expect events[0].action == :listing(Listing { name: "Notes", summary: "Jot" })
  expect events[1].action == :withdrawal(Withdrawal { version: "1.0" })
}

test "a line is blank even if an editor put a byte-order mark on it" {
  expect parse("\u{feff}\r\n{listing}\r\n").map(event => event.line_number) == [2]
  expect parse("\u{feff}").is_empty()
}

test "dates can repeat but can't go back" {
  expect refusal("{listing}\n{listing}") == "accepted"
  expect refusal("{listing}\n{listing.replace("01-02", "01-01")}")
    == "2: 2027-01-01 is before the previous event's date"
  expect refusal(
    "{listing}\n{listing.replace("01-02", "01-04")}\n{listing.replace("01-02", "01-03")}"
  ) == "3: 2027-01-03 is before the previous event's date"
}

test "a slip in a withdrawal isn't taken to mean the whole app" {
  expect refusal(withdrawal(`"verison":"1.0"`))
    == "1: verison isn't allowed here. Did you mean version?"
  expect refusal(withdrawal(`"version":null`)) == `1: "version": is null`
  expect refusal(withdrawal(`"version":""`)) == `1: "version": can't be blank`
  expect refusal(withdrawal(`"version":" \t"`)) == `1: "version": can't be blank`
  expect refusal(withdrawal(`"version":"1.0","language":"de"`))
    == "1: can name a version or a language, but not both"
}

test "a bad value is refused with its field" {
  expect refusal(listing.replace("01-02", "02-30"))
    == `1: "date": must be a date, such as 2026-01-02`
  expect refusal(listing.replace("notes", "a/b"))
    == `1: "app": must be letters, digits, '.', '_' or '-'`
  expect refusal(listing.replace("listing", "sale"))
    == `1: "type": must be listing, release, translation or withdrawal`
  expect refusal(withdrawal(`"language":"../de"`))
    == `1: "language": must be a short lower-case tag, such as de or pt-br`
}

test "a damaged line is read or refused, without a panic" (position: u16, new_byte: u8?) {
  var source = copy listing.bytes
  at = Int(position) % source.size
  if new_byte is some(byte) { source[at] = byte } else { source.truncate(at) }
  _ = parse(source) catch mistake {
    expect mistake.line_number == if source.starts_with("\n") { 2 } else { 1 }
    return
  }
}

test "a language that's too long for a file's name is refused before anything is published" {
  expect refusal(withdrawal("\"language\":\"{"x".repeat(64)}\"")) == "accepted"
  expect refusal(withdrawal("\"language\":\"{"x".repeat(65)}\""))
    == `1: "language": must be a short lower-case tag, such as de or pt-br`
}
