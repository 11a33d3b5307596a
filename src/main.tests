// Runs the real main on a simulated machine, for the tests in scenes/, which has a file for each
// subject.
import server/scenarios { CommandResult, main_host, run_command, write_file }
import ./model { Step }
import ./phone { Mirror }

const earlier: List<Step> = [
  :release(:notes, :v1, :plain),
  :release(:notes, :v2, :plain),
  :release(:maps, :v1, :plain),
  :translate(:maps, :de, :plain),
  :next_day,
  :release(:notes, :v3, :plain),
]

pub const later: List<Step> = earlier + [:next_day, :withdraw(:maps)]

// The machine starts with the histories `earlier` and `later`. Scenes publish in `out`, and in
// `fresh` to compare it with.
pub fn with_tool(scene: fn()) {
  scenarios.run(main, autostart: false, () => {
    write_file("earlier", model.history_text(model.events_of(earlier)))
    write_file("later", model.history_text(model.events_of(later)))
    scene()
  })
}

pub fn folder(name: Str) -> Mirror {
  main_host().edit_disk(disk => {
    var files = Mirror()
    for path, contents in disk.files {
      if path.strip_prefix("{name}/") is some(below) { files[below] = contents.utf8_lossy() }
    }

    files
  })
}

pub fn build(arguments: Str) {
  expect run_command("{arguments} --budget 1MB").exit_code == 0
}

pub fn run_history(history_text: Str, options: Str = "", budget: Str = "5kB") -> CommandResult {
  write_file("history", history_text)
  run_command("history out --budget {budget} {options}")
}

pub fn refusal(exit_code: Int, message: Str) -> CommandResult {
  CommandResult { exit_code, stderr: "catchup: {message}\n" }
}

pub fn conflict(message: Str) -> CommandResult {
  refusal(1, "{message} (use --force to publish anyway)")
}

pub fn first_lines(text: Str, count: Size) -> Text { text.lines()[..count].join("\n") + "\n" }

pub fn release_line(app: Str, version: Str) -> Text {
  "\{\"date\":\"2027-01-09\",\"type\":\"release\",\"app\":\"{app}\",\"version\":\"{version}\","
    + "\"url\":\"apks/{app}-{version}.apk\",\"bytes\":1048576,\"sha256\":\"{"0f".repeat(32)}\"}\n"
}
