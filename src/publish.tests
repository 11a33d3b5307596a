import file_details
import system { FakeDisk }
import ./history
import ./model { Step }
import ./phone { Mirror }

with Fs, Disk, FileInfo, FileControl = FakeDisk.new()

const earlier: List<Step> = [:release(:notes, :v1, :plain), :next_day, :list(:maps, :odd)]
const later: List<Step> = earlier + [:next_day, :withdraw(:maps)]

fn site_of(steps: [Step], language: Str) -> Site {
  site.build(history.parse(model.history_text(model.events_of(steps))), language, 1_000_000)
}

fn mirror() -> Mirror {
  folder = io.Folder.open_to_read("out")
  Map.of(folder.list_names(), name => (name, folder.read(name).utf8_lossy()))
}

// Leaves the folder as a build does if it's killed just after it has renamed its guide into place.
fn save_without_last_sync(folder: io.Folder, made: Bundle) {
  for file in made.change_files + [made.index] { folder.save(file.name, file.contents) }
  guide = made.guide_file()
  folder.save("draft", guide.contents)
  folder.rename("draft", guide.name, durable: false)
}

const most_changes = 30

// Publishes, and cuts the power at each change to the disk in turn. Whichever guides are there
// afterward have to work.
fn check_power_loss(folder: io.Folder, published: Site) {
  changes = each(0..=most_changes)
  Disk.power_loss_after = changes
  publish(folder, published) catch _ { expect changes < most_changes }
  Disk.restart(each(0..20))
  phone.check_every_guide(mirror(), model.events_of(later))
}

test "a guide that a killed build replaced can't come back without its files" {
  folder = io.Folder.open_or_create("out")
  publish(folder, site_of(earlier, "en"))
  next = site_of(later, "en")
  save_without_last_sync(folder, next.bundles[0])
  check_power_loss(folder, next)
}

test "a guide that a killed build removed can't come back without its files" {
  folder = io.Folder.open_or_create("out")
  publish(folder, site_of(earlier, "fr"))
  next = site_of(later, "en")
  save_bundle(folder, next.bundles[0])
  folder.remove("fr.guide.json", durable: false)
  check_power_loss(folder, next)
}

test "a link that's named like a guide is kept, wherever it leads" {
  folder = io.Folder.open_or_create("out")
  publish(folder, site_of(earlier, "en"))
  target: Path = if each(true, false) { "en.guide.json" } else { "nowhere" }
  file_details.make_symlink(target, "out/en-us.guide.json")
  publish(folder, site_of(later, "en"))
  expect check_guide_names(folder, site_of(later, "en-us")) fails NameTaken {
    name: "en-us.guide.json",
  }

  expect folder.stat("en-us.guide.json")?.kind == :link
}

test "a copy of an old guide is removed, since its files are" {
  folder = io.Folder.open_or_create("out")
  publish(folder, site_of(earlier, "en"))
  folder.copy_file("en.guide.json", "old.guide.json")
  publish(folder, site_of(later, "en"))
  expect not folder.exists("old.guide.json")
}

test "a guide that can't be read stops the build, and keeps its files" {
  folder = io.Folder.open_or_create("out")
  publish(folder, site_of(earlier, "fr"))
  before = mirror()
  Fs.denied = ["out/fr.guide.json"]
  expect publish(folder, site_of(later, "en")) fails io.Error { reason: :denied, .. }
  Fs.denied = []
  expect mirror() == before
}

// The first two are always translated, and the others are only there as the listings' language.
type Tag = de | fr | ar | en

fn translated_site(steps: [Step], language: Tag) -> Site {
  first: List<Step> = [:translate(:maps, :de, :plain), :translate(:notes, :fr, :plain)]
  site_of(first + earlier + [:next_day] + steps, language.name)
}

fn files_of(made: Bundle) -> List<Text> {
  (made.change_files + [made.index]).map(file => file.name)
}

fn data_files(language: Str) -> List<Text> {
  Fs.files.filter_map((path, _) => {
    name = try path.strip_prefix("out/")
    if name.starts_with("{language}.") and name.ends_with(".jsonl") { "{name}" } else { none }
  })
}

// Counts the languages whose indexes and change files aren't all from the same build.
fn doubled_languages(builds: [Site]) -> Int {
  Tag.all.count(tag => {
    names = data_files(tag.name)
    names.size > 0 and not builds.any(built => {
      built.bundles.any(made => names.all(name => files_of(made).has(name)))
    })
  })
}

fn has_every_named_file() -> Bool {
  Fs.files.all((path, contents) => {
    if not path.ends_with(".guide.json") { return true }
    guide = bundle.parse_guide(contents) else return false
    Fs.files.has("out/{guide.own.index.file}")
      and guide.own.changes.all(link => Fs.files.has("out/{link.file}"))
  })
}

// Gives each guide's name the guide that another language had.
fn copy_guides(folder: io.Folder, copies: [(Tag, Tag)]) {
  before = mirror()
  for (from, to) in copies {
    if before.get("{from.name}.guide.json") is some(guide) {
      folder.save("{to.name}.guide.json", guide)
    }
  }
}

// Publishes the first build, kills the second after some changes to the disk, and runs the third.
fn check_rebuilds(builds: [Site], copies: [(Tag, Tag)], changes: Int) {
  folder = io.Folder.open_or_create("out")
  publish(folder, builds[0])
  copy_guides(folder, copies)
  always(
    () => doubled_languages(builds) <= 1 and has_every_named_file(),
    () => {
      Disk.power_loss_after = changes
      publish(folder, builds[1]) catch _ {}
      Disk.restart(changes)
      publish(io.Folder.open_to_edit("out"), builds[2])
    },
  )

  expect doubled_languages(builds[2..]) == 0
}

data Rebuild { steps: List<Step>, language: Tag }

test "at most one language ever has old and new files, and no guide's file is missing" (
  rebuilds: [Rebuild; 3],
  copies: List<(Tag, Tag)>,
  changes: u8,
) {
  builds = rebuilds.map(rebuild => translated_site(rebuild.steps, rebuild.language))
  check_rebuilds(builds, copies, changes)
}

test "guides that were copied over each other don't double a second language" {
  copies = each<List<(Tag, Tag)>>(
    [(:ar, :fr)],
    [(:ar, :de), (:de, :fr)],
    [(:de, :fr), (:fr, :de)],
    [(:ar, :de), (:de, :fr), (:fr, :ar)],
    [(:de, :ar), (:fr, :de), (:ar, :fr)],
  )

  steps: List<Step> = [:release(:maps, :v2, :plain), :release(:maps, :v3, :plain)]
  builds = List.filled_by(3, count => translated_site(steps[..count], :ar))
  check_rebuilds(builds, copies, each(0..90))
}

fn folder_bytes() -> Int { Fs.files.values().sum(contents => contents.size) }

fn bytes_of(built: Site, language: Str) -> Int {
  built.bundles.sum(made => if made.language == language { made.bytes() } else { 0 })
}

test "a build needs room for its files, its largest language again, and what the others shrink by" (
  first: Rebuild,
  second: Rebuild,
) {
  before = translated_site(first.steps, first.language)
  after = translated_site(second.steps, second.language)
  largest = after.bundles.map(made => made.bytes()).max() else panic("there's a language")
  shrinkage = after.bundles.sum(made => max(bytes_of(before, made.language) - made.bytes(), 0))
  room = max(before.bytes(), after.bytes() + largest + shrinkage)

  folder = io.Folder.open_or_create("out")
  publish(folder, before)
  always(() => folder_bytes() <= room, () => publish(folder, after))
}

test "a language that's dropped is gone before any new file is written" {
  folder = io.Folder.open_or_create("out")
  publish(folder, site_of(earlier, "fr"))
  next = site_of(later, "en")
  always(
    () => data_files("fr").is_empty() or data_files("en").is_empty(),
    () => { publish(folder, next) },
  )
}
