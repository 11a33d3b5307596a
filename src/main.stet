import cli
import file_changes
import io
import settings
import system
import ./continuity
import ./history
import ./inventory
import ./naming
import ./obstacles
import ./publish
import ./site { Sharing, Site }

// A refused build leaves the published files alone, since only a site that's been built is
// published. It's built from the history that was read, with the user's options.
claim before publish.publish(_, to_publish) {
  any site.build(events, language, budget_bytes, sharing, has_list) returned built {
    identical(built, to_publish)
      and (any history.parse(source) returned parsed {
        parsed == events and io.read returned source
      })
      and any cli.read<Options>(_, _, _, _, _) returned options {
        language == options.language
          and budget_bytes == options.budget.bytes
          and sharing == options.sharing()
          and has_list == options.checksums
      }
  }
}

spec fn is_forced() -> Bool {
  any cli.read<Options>(_, _, _, _, _) returned options { options.force }
}

// Unless it's forced, a build never takes a language back, removes it, or carries on from another
// catalog than the one in its guide.
claim before publish.publish(_, to_publish) {
  is_forced() or any inventory.read_guides(_) returned guides {
    any site.build(events, _, _, _, _) returned built {
      identical(built, to_publish) and continuity.carries_on(guides, events, to_publish)
    }
  }
}

// Nor does it remove a language whose guide is damaged or a link, which the claim above can't see.
claim before publish.publish(_, to_publish) {
  is_forced() or continuity.drops_no_damaged_language(to_publish)
}

spec fn wants_list() -> Bool {
  any cli.read<Options>(_, _, _, _, _) returned options { options.checksums }
}

// Not even a leftover is removed until every check has passed.
claim before file_changes.remove_temps(_) {
  site.build returned _
    and obstacles.check_guide_names returned _
    and (not wants_list() or obstacles.check_list_name returned _)
    and obstacles.check_file_names returned _
    and (is_forced() or continuity.check returned _)
}

// Anyone might use a name like a guide's, so only a real guide is replaced, even by force.
claim before publish.save_bundle(_, bundle) { inventory.was_guide_or_free(bundle.language) }

// Nothing changes if a damaged guide, a link or a folder would stop the build halfway.
claim before publish.publish(_, to_publish) {
  obstacles.is_clear_for_guides(to_publish) and obstacles.is_clear_for_files(to_publish)
}

claim never uses files except [
  files.read,
  io.Folder.open_or_create,
  io.Folder.lock,
  file_changes.remove_temps,
  publish.publish,
]

// The history is read under the lock, so that a slow build can't put back an older edition.
claim before io.read(_, _) { io.Folder.lock returned _ }

data Budget { bytes: Size }

Budget is Shown {
  fn text(self) -> Text { "{@bytes}" }
}

Budget is FromText {
  misfit = "must be a size, such as 500000, 20MB or 1.5GiB"

  fn read(text: Str) -> Budget? {
    bytes = try settings.SizeBase.decimal.parse_size(text)
    Budget { bytes: try Size.of(bytes) }
  }
}

data Tags { tags: List<Text> }

Tags is Shown {
  fn text(self) -> Text { @tags.join(",") }
}

Tags is FromText {
  misfit = "must be short lower-case tags with commas between them, such as de,pt-br"

  fn read(text: Str) -> Tags? {
    tags = text.split(',').map(tag => "{tag}")
    if tags.all(tag => history.is_language(tag)) { Tags { tags } } else { none }
  }
}

// Builds a static app catalog from its history, with change files that let phones catch up.
data Options {
  history: cli.File,                  // the events, as JSON lines, oldest first
  folder: cli.File,                   // where to publish
  budget: Budget,                     // the most that the published files may take, such as 20MB
  language: history.Language = "en",  // the language that the listings are written in
  force: Bool,                        // publish even if that undoes what's in the folder
  shared: Bool,                       // store the lines that the languages share only once
  whole: List<Tags>,                  // with --shared, the languages that keep a whole index
  checksums: Bool,                    // also publish SHA256SUMS, for checking a mirror
} where shared or whole.is_empty(), "--whole needs --shared"

Options is cli.Cli {
  history as "HISTORY",
  folder as "FOLDER",
  budget as "--budget SIZE",
  language as "--language TAG",
  whole as "--whole TAG,TAG"
}

fn Options.sharing(self) -> Sharing {
  if @shared { :on(@whole.flat_map(given => given.tags)) } else { :off }
}

fn build_and_publish(options: Options) -> Site {
  // A build that couldn't publish isn't reported as done.
  claim if succeeds { publish.publish returned _ }

  folder = io.Folder.open_or_create(options.folder.path())
  _lock = folder.lock()
  events = history.parse(io.read(options.history.path()))
  built =
    site.build(events, options.language, options.budget.bytes, options.sharing(), options.checksums)
  obstacles.check(folder, built)
  if not options.force { continuity.check(folder, events, built) }
  _ = file_changes.remove_temps(options.folder.path())
  publish.publish(folder, built)
  built
}

fn print_summary(built: Site, budget: Budget) {
  Console.print(
    "edition {built.current.edition} of {built.current.date}: "
      + "{built.bytes().with_commas()} of {budget.bytes.with_commas()} bytes"
  )

  for bundle in built.bundles {
    own = bundle.guide.own
    kind = if bundle.guide.shared is none { "index" } else { "own index" }
    Console.print(
      "{bundle.language}: {kind} of {own.index.bytes.with_noun("byte", "bytes")}, "
        + "{own.changes.size.with_noun("change file", "change files")}, "
        + "catches up from edition {own.changes_since}"
    )
  }

  if built.list is some(list) {
    Console.print(
      "{naming.list_name}: {list.file_count.with_noun("file", "files")} listed, "
        + "{list.text.size.with_noun("byte", "bytes")}"
    )
  }
}

fn report(exit_code: u8, message: Str) -> u8 {
  io.report(exit_code, "catchup: {system.unquoted_line(message)}")
}

fn describe_obstacle(obstacle: obstacles.Obstacle) -> Text {
  match obstacle {
    :not_a_guide(name) => "{name} isn't a catalog's guide"
    :not_a_list => "{naming.list_name} isn't a catalog's list"
    :not_a_file(name) => "{name} isn't a file"
  }
}

fn describe_conflict(conflict: continuity.Conflict) -> Text {
  match conflict {
    :ends_early(last, published) =>
      "the history ends at edition {last}, but edition {published} is published"
    :mismatch(name, edition) => "the history doesn't match edition {edition} in {name}"
    :would_remove(name) => "{name} would be removed"
    :damaged_guide(language) => "{naming.guide_name(language)} isn't a catalog's guide, "
      + "and the files of {language} would be removed"
  }
}

fn main() -> u8 {
  options = cli.read<Options>("catchup") catch e { return cli.report(e) }
  built = build_and_publish(options) catch failure {
    return match failure {
      history.Mistake(mistake) => report(1, "line {mistake.line_number}: {mistake.reason}")
      site.Refusal(:empty_history) => report(1, "the history has no events")
      site.Refusal(:unknown_language(tag)) =>
        report(1, "{tag} isn't one of the catalog's languages")
      site.Refusal(:budget_too_small(needed)) =>
        report(1, "the budget is too small: the indexes and guides need {needed} bytes")
      obstacles.Obstacle(obstacle) =>
        report(3, "{describe_obstacle(obstacle)}, so move it out of the way")
      continuity.Conflict(conflict) =>
        report(1, "{describe_conflict(conflict)} (use --force to publish anyway)")
      io.Error(error) => report(3, "{error}")
    }
  }

  print_summary(built, options.budget)
  0
}
