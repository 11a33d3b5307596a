// These tests publish on a fake disk, and so can look at the folder at every moment of a build.
import file_details
import system { FakeDisk }
import ./fixtures { Form, example, mirror_of, plenty, site_of }
import ./history
import ./model { Step }
import ./obstacles { Obstacle }
import ./phone { Mirror }
import ./site { Sharing }
import ./volunteer

with Fs, Disk, FileInfo, FileControl = FakeDisk.new()

const earlier: List<Step> = [:release(:notes, :v1, :plain), :next_day, :list(:maps, :odd)]
const later: List<Step> = earlier + [:next_day, :withdraw(:maps)]

// The first two are always translated, and the others are only there as the listings' language.
type Tag = de | fr | ar | en

data Rebuild { steps: List<Step>, language: Tag }

fn translated_site(steps: [Step], language: Tag, sharing: Sharing = :off) -> Site {
  first: List<Step> = [:translate(:maps, :de, :plain), :translate(:notes, :fr, :plain)]
  site_of(first + earlier + [:next_day] + steps, language.name, sharing)
}

fn site_in(form: Form, rebuild: Rebuild) -> Site {
  translated_site(rebuild.steps, rebuild.language, form.sharing)
}

// A build of one language, or of three, changes the disk fewer times than this.
const most_changes = 30
const most_changes_for_three = 70

fn mirror() -> Mirror {
  folder = io.Folder.open_to_read("out")
  Map.of(folder.list_names(), name => (name, folder.read(name).utf8_lossy()))
}

// The hidden files are those of saves that are under way or were cut short.
fn visible_files() -> Mirror {
  Map.of_pairs(Fs.files.filter_map((path, contents) => {
    name = try path.strip_prefix("out/")
    if name.starts_with(".") { none } else { ("{name}", contents.utf8_lossy()) }
  }))
}

fn data_files(language: Str) -> List<Text> {
  Fs.files.filter_map((path, _) => {
    name = try path.strip_prefix("out/")
    if name.starts_with("{language}.") and name.ends_with(".jsonl") { "{name}" } else { none }
  })
}

// Returns the bundle that a two-part guide shares, if there is one.
fn shared_bundle(site: Site) -> read Bundle? {
  if site.bundles.all(bundle => bundle.guide.shared is none) { return none }
  site.bundles.first_where(bundle => bundle.language == site.listing_language)
}

// Only the catalog's own guides are removed.

test "a link that's named like a guide is kept, wherever it leads" {
  folder = io.Folder.open_or_create("out")
  publish(folder, site_of(earlier, "en"))
  target: Path = if each(true, false) { "en.guide.json" } else { "nowhere" }
  file_details.make_symlink(target, "out/en-us.guide.json")
  publish(folder, site_of(later, "en"))
  expect obstacles.check(folder, site_of(later, "en-us")) fails Obstacle.not_a_guide(
    "en-us.guide.json"
  )

  expect folder.stat("en-us.guide.json")?.kind == :link
}

test "a copy of an old guide is removed, since its files are" {
  folder = io.Folder.open_or_create("out")
  publish(folder, site_of(earlier, "en"))
  folder.copy_file("en.guide.json", "old.guide.json")
  publish(folder, site_of(later, "en"))
  expect not folder.exists("old.guide.json")
}

test "a guide that can't be read stops the build, and keeps its files" {
  folder = io.Folder.open_or_create("out")
  publish(folder, site_of(earlier, "fr"))
  before = mirror()
  Fs.denied = ["out/fr.guide.json"]
  expect publish(folder, site_of(later, "en")) fails io.Error { reason: :denied, .. }
  Fs.denied = []
  expect mirror() == before
}

// What a killed build hadn't synced doesn't break a guide later.

// Leaves the folder as a build does if it's killed just after it has renamed its guide into place.
fn save_without_last_sync(folder: io.Folder, bundle: Bundle) {
  for file in bundle.change_files + [bundle.index] { folder.save(file.name, file.contents) }
  guide = bundle.guide_file()
  folder.save("draft", guide.contents)
  folder.rename("draft", guide.name, durable: false)
}

// Publishes, and cuts the power at each change to the disk in turn. Whichever guides are there
// afterward have to work.
fn check_power_loss(folder: io.Folder, site: Site) {
  changes = each(0..=most_changes)
  Disk.power_loss_after = changes
  publish(folder, site) catch _ { expect changes < most_changes }
  Disk.restart(each(0..20))
  phone.check_every_guide(mirror(), model.events_of(later))
}

test "a guide that a killed build replaced can't come back without its files" {
  folder = io.Folder.open_or_create("out")
  publish(folder, site_of(earlier, "en"))
  next = site_of(later, "en")
  save_without_last_sync(folder, next.bundles[0])
  check_power_loss(folder, next)
}

test "a guide that a killed build removed can't come back without its files" {
  folder = io.Folder.open_or_create("out")
  publish(folder, site_of(earlier, "fr"))
  next = site_of(later, "en")
  save_bundle(folder, next.bundles[0])
  folder.remove("fr.guide.json", durable: false)
  check_power_loss(folder, next)
}

// Languages are replaced one at a time, and no guide's file is ever missing.

// Counts the languages whose indexes and change files, but for shared ones, aren't all from the
// same build.
fn doubled_languages(builds: [Site]) -> Int {
  shared = builds.filter_map(site => (try shared_bundle(site)).file_names()).join([])
  languages = Set.of(builds.flat_map(site => site.bundles.map(bundle => bundle.language)))
  languages.count(language => {
    names = data_files(language).filter(name => not shared.has(name))
    names.size > 0 and not builds.any(site => {
      site.bundles.any(bundle => names.all(name => bundle.file_names().has(name)))
    })
  })
}

fn has_every_named_file() -> Bool {
  Fs.files.all((path, contents) => {
    if not path.ends_with(".guide.json") { return true }
    guide = guide_format.parse_guide(contents) else return false
    [guide.own, guide.shared else guide.own].all(links => {
      Fs.files.has("out/{links.index.file}")
        and links.changes.all(link => Fs.files.has("out/{link.file}"))
    })
  })
}

// Gives each guide's name the guide that another language had.
fn copy_guides(folder: io.Folder, copies: [(Tag, Tag)]) {
  before = mirror()
  for (from, to) in copies {
    if before.get("{from.name}.guide.json") is some(guide) {
      folder.save("{to.name}.guide.json", guide)
    }
  }
}

// Publishes the first build, kills the second after some changes to the disk, and runs the third.
fn check_rebuilds(builds: [Site], copies: [(Tag, Tag)], changes: Int) {
  folder = io.Folder.open_or_create("out")
  publish(folder, builds[0])
  copy_guides(folder, copies)
  always(
    () => doubled_languages(builds) <= 1 and has_every_named_file(),
    () => {
      Disk.power_loss_after = changes
      publish(folder, builds[1]) catch _ {}
      Disk.restart(changes)
      publish(io.Folder.open_to_edit("out"), builds[2])
    },
  )

  expect visible_files() == mirror_of(builds[2].bundles)
}

test "at most one language ever has old and new files, and no guide's file is missing" (
  rebuilds: [Rebuild; 3],
  copies: List<(Tag, Tag)>,
  changes: u8,
) {
  builds = rebuilds.map(rebuild => translated_site(rebuild.steps, rebuild.language))
  check_rebuilds(builds, copies, changes)
}

test "shared files aside, at most one language has old and new files as forms change" (
  rebuilds: [(Form, Rebuild); 3],
  copies: List<(Tag, Tag)>,
  changes: u8,
) {
  check_rebuilds(rebuilds.map(((form, rebuild)) => site_in(form, rebuild)), copies, changes)
}

// Each of these starts or ends with another, or is a word of the files' names.
const odd_tags: [Str] = ["br", "pt-br", "pt", "abr", "r", "index"]

test "at most one language has old and new files, whatever the tags" (
  picks: [u8; 3],
  form: Form,
  rebuilds: [List<Step>; 2],
  changes: u8,
) {
  var unused = copy odd_tags, tags = List<Str>()
  for pick in picks { tags.push(unused.remove(pick % unused.size)) }
  sharing: Sharing = if form == :but_de { :on([tags[0]]) } else { form.sharing }

  // These change no line, so the files' names often differ in nothing but their tags.
  first: List<Step> = [:translate(:maps, :de, :bare), :translate(:notes, :fr, :bare)]
  builds = [[], rebuilds[0] + [:list(:notes, :odd)], rebuilds[1]].map(steps => {
    lines = model.history_text(model.events_of(first + later + steps))
      .replace(`"language":"de"`, "\"language\":\"{tags[0]}\"")
      .replace(`"language":"fr"`, "\"language\":\"{tags[1]}\"")
    site.build(history.parse(lines), tags[2], plenty, sharing)
  })

  check_rebuilds(builds, [], changes)
}

test "any change of form or of the shared language can be cut short at any point" {
  steps: List<Step> = [:translate(:maps, :de, :odd), :release(:maps, :v2, :plain)]
  first = translated_site([], :en, each(Form.all).sharing)
  second = translated_site(steps, each(Tag.en, :fr), each(Form.all).sharing)
  folder = io.Folder.open_or_create("out")
  publish(folder, first)
  always(
    () => doubled_languages([first, second]) <= 1 and has_every_named_file(),
    () => {
      changes = each(0..=most_changes_for_three)
      Disk.power_loss_after = changes
      publish(folder, second) catch _ { expect changes < most_changes_for_three }
      Disk.restart(changes)
    },
  )
}

test "guides that were copied over each other don't double a second language" {
  copies = each<List<(Tag, Tag)>>(
    [(:ar, :fr)],
    [(:ar, :de), (:de, :fr)],
    [(:de, :fr), (:fr, :de)],
    [(:ar, :de), (:de, :fr), (:fr, :ar)],
    [(:de, :ar), (:fr, :de), (:ar, :fr)],
  )

  steps: List<Step> = [:release(:maps, :v2, :plain), :release(:maps, :v3, :plain)]
  form = each(Form.whole, :shared)
  builds = List.filled_by(3, count => translated_site(steps[..count], :ar, form.sharing))
  check_rebuilds(builds, copies, each(0..90))
}

test "Breton's old files are gone before English's new ones come, even beside pt-br" {
  other = each("pt", "pt-br")
  german = example.lines()[9]
  first = example.replace(
    german,
    german.replace(`"de"`, `"br"`) + "\n" + german.replace(`"de"`, "\"{other}\""),
  )

  second = first + `{"date":"2027-01-08","type":"withdrawal","app":"maps","version":"3.1"}`
  builds = [first, second].map(text => site.build(history.parse(text), "en", 20_000))
  folder = io.Folder.open_or_create("out")
  publish(folder, builds[0])
  old_breton = data_files("br")
  old_english = data_files("en")
  always(
    () => data_files("en").all(name => old_english.has(name))
      or not data_files("br").any(name => old_breton.has(name)),
    () => publish(folder, builds[1]),
  )
}

test "a language that's dropped is gone before any new file is written" {
  folder = io.Folder.open_or_create("out")
  publish(folder, site_of(earlier, "fr"))
  next = site_of(later, "en")
  always(
    () => data_files("fr").is_empty() or data_files("en").is_empty(),
    () => { publish(folder, next) },
  )
}

// A build needs no more room than README.md says.

fn folder_bytes() -> Int { Fs.files.values().sum(contents => contents.size) }

fn bytes_of(site: Site, language: Str) -> Int {
  site.bundles.sum(bundle => if bundle.language == language { bundle.bytes() } else { 0 })
}

test "a build needs room for its files, its largest language again, and what the others shrink by" (
  first: Rebuild,
  second: Rebuild,
) {
  before = translated_site(first.steps, first.language)
  after = translated_site(second.steps, second.language)
  largest = after.bundles.map(bundle => bundle.bytes()).max() else panic("there's a language")
  shrinkage =
    after.bundles.sum(bundle => max(bytes_of(before, bundle.language) - bundle.bytes(), 0))
  room = max(before.bytes(), after.bytes() + largest + shrinkage)

  folder = io.Folder.open_or_create("out")
  publish(folder, before)
  always(() => folder_bytes() <= room, () => publish(folder, after))
}

test "old shared files need room too, beside the largest of the other languages" (
  first: (Form, Rebuild),
  second: (Form, Rebuild),
) {
  before = site_in(first.0, first.1)
  after = site_in(second.0, second.1)
  old_shared = shared_bundle(before)
  others = after.bundles.filter(bundle => bundle.language != old_shared?.language)
  largest = others.map(bundle => bundle.bytes()).max() else panic("there are two languages")
  shrinkage = others.sum(bundle => max(bytes_of(before, bundle.language) - bundle.bytes(), 0))
  room = max(before.bytes(), after.bytes() + (old_shared?.bytes() else 0) + largest + shrinkage)

  folder = io.Folder.open_or_create("out")
  publish(folder, before)
  always(() => folder_bytes() <= room, () => publish(folder, after))
}

// The list is true or absent, and someone else's is left alone.

fn has_true_list_or_none() -> Bool {
  files = visible_files()
  files.get("SHA256SUMS") is not some(list) or list == volunteer.list_of(files)
}

test "a list is true whenever it's there, and a finished build has one just if it should" {
  sharing = each(Form.whole, :shared).sharing
  has_list = each(true, false)
  steps = earlier + [:translate(:maps, :de, :plain)]
  next = site_of(steps + [:next_day, :withdraw(:maps)], "en", sharing, has_list)
  folder = io.Folder.open_or_create("out")
  publish(folder, site_of(steps, each("en", "fr"), sharing, has_list: true))
  always(has_true_list_or_none, () => {
    changes = each(0..=most_changes_for_three)
    Disk.power_loss_after = changes
    publish(folder, next) catch _ { expect changes < most_changes_for_three }
    Disk.restart(changes)
    publish(io.Folder.open_to_edit("out"), next)
  })

  expect visible_files().has("SHA256SUMS") == has_list
}

test "a list that a killed build removed can't come back once the next has finished" {
  folder = io.Folder.open_or_create("out")
  publish(folder, site_of(earlier, "en", has_list: true))
  folder.remove("SHA256SUMS", durable: false)
  publish(folder, site_of(later, "en"))
  Disk.restart(each(0..20))
  expect not mirror().has("SHA256SUMS")
}

test "a link that's named like the list is kept, even if it leads to a build's list" {
  folder = io.Folder.open_or_create("out")
  publish(folder, site_of(earlier, "en", has_list: true))
  folder.rename("SHA256SUMS", "saved")
  target: Path = if each(true, false) { "saved" } else { "nowhere" }
  file_details.make_symlink(target, "out/SHA256SUMS")
  publish(folder, site_of(later, "en"))
  expect obstacles.check(folder, site_of(later, "en", has_list: true)) fails Obstacle.not_a_list
  expect folder.stat("SHA256SUMS")?.kind == :link
}

test "a list that can't be read stops the build, since it may be an earlier build's" {
  folder = io.Folder.open_or_create("out")
  publish(folder, site_of(earlier, "en", has_list: true))
  before = mirror()
  Fs.denied = ["out/SHA256SUMS"]
  expect publish(folder, site_of(later, "en")) fails io.Error { reason: :denied, .. }
  Fs.denied = []
  expect mirror() == before
}

test "a list that someone adds after the name was checked isn't replaced" {
  folder = io.Folder.open_or_create("out")
  next = site_of(later, "en", has_list: true)
  obstacles.check(folder, next)
  folder.save("SHA256SUMS", "mine")
  expect publish(folder, next) fails io.Error { reason: :exists, .. }
  expect mirror()["SHA256SUMS"] == "mine"
}
