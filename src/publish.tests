import file_details
import system { FakeDisk }
import ./history
import ./model { Step }
import ./phone { Mirror }

with Fs, Disk, FileInfo, FileControl = FakeDisk.new()

const earlier: List<Step> = [:release(:notes, :v1, :plain), :next_day, :list(:maps, :odd)]
const later: List<Step> = earlier + [:next_day, :withdraw(:maps)]

fn site_of(steps: [Step], language: Str) -> Site {
  site.build(history.parse(model.history_text(model.events_of(steps))), language, 1_000_000)
}

fn mirror() -> Mirror {
  folder = io.Folder.open_to_read("out")
  Map.of(folder.list_names(), name => (name, folder.read(name).utf8_lossy()))
}

// Leaves the folder as a build does if it's killed just after it has renamed its guide into place.
fn save_without_last_sync(folder: io.Folder, made: Bundle) {
  for file in made.change_files + [made.index] { folder.save(file.name, file.contents) }
  guide = made.guide_file()
  folder.save("draft", guide.contents)
  folder.rename("draft", guide.name, durable: false)
}

const most_changes = 30

// Publishes, and cuts the power at each change to the disk in turn. Whichever guides are there
// afterward have to work.
fn check_power_loss(folder: io.Folder, published: Site) {
  changes = each(0..=most_changes)
  Disk.power_loss_after = changes
  publish(folder, published) catch _ { expect changes < most_changes }
  Disk.restart(each(0..20))
  phone.check_every_guide(mirror(), model.events_of(later))
}

test "a guide that a killed build replaced can't come back without its files" {
  folder = io.Folder.open_or_create("out")
  publish(folder, site_of(earlier, "en"))
  next = site_of(later, "en")
  save_without_last_sync(folder, next.bundles[0])
  check_power_loss(folder, next)
}

test "a guide that a killed build removed can't come back without its files" {
  folder = io.Folder.open_or_create("out")
  publish(folder, site_of(earlier, "fr"))
  next = site_of(later, "en")
  save_bundle(folder, next.bundles[0])
  folder.remove("fr.guide.json", durable: false)
  check_power_loss(folder, next)
}

test "a link that's named like a guide is kept, wherever it leads" {
  folder = io.Folder.open_or_create("out")
  publish(folder, site_of(earlier, "en"))
  target: Path = if each(true, false) { "en.guide.json" } else { "nowhere" }
  file_details.make_symlink(target, "out/en-us.guide.json")
  publish(folder, site_of(later, "en"))
  expect check_guide_names(folder, site_of(later, "en-us")) fails NameTaken {
    name: "en-us.guide.json",
  }

  expect folder.stat("en-us.guide.json")?.kind == :link
}

test "a copy of an old guide is removed, since its files are" {
  folder = io.Folder.open_or_create("out")
  publish(folder, site_of(earlier, "en"))
  folder.copy_file("en.guide.json", "old.guide.json")
  publish(folder, site_of(later, "en"))
  expect not folder.exists("old.guide.json")
}

test "a guide that can't be read stops the build, and keeps its files" {
  folder = io.Folder.open_or_create("out")
  publish(folder, site_of(earlier, "fr"))
  before = mirror()
  Fs.denied = ["out/fr.guide.json"]
  expect publish(folder, site_of(later, "en")) fails io.Error { reason: :denied, .. }
  Fs.denied = []
  expect mirror() == before
}
