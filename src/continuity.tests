import system { FakeDisk }
import ./fixtures { history_of, site_of }
import ./model { Step }
import ./site { Sharing }

with Fs, Disk, FileInfo, FileControl = FakeDisk.new()

const steps: List<Step> = [:translate(:maps, :de, :plain), :translate(:maps, :fr, :plain)]

// Checks a build against just the German guide that these steps gave, with English as the shared
// part.
fn check_against(published: [Step], next: [Step], language: Str, sharing: Sharing) {
  german = site_of(published, "en", :on([])).bundles[0]
  folder = io.Folder.open_or_create("out")
  folder.save("de.guide.json", german.guide_file().contents)
  check(folder, history_of(next), site_of(next, language, sharing))
}

test "a build of either form carries on from a two-part guide" {
  check_against(steps, steps + [:withdraw(:maps)], "en", each<Sharing>(:off, :on([]), :on(["de"])))
}

test "a two-part guide doesn't match if either of its indexes differs" {
  other = each<Step>(:translate(:maps, :de, :odd), :list(:notes, :odd))
  expect check_against(
    steps + [:list(:maps, :plain)],
    steps + [other],
    "en",
    :on([]),
  ) fails Conflict.mismatch("de.guide.json", 5)
}

test "the shared part is judged as this build's listings' language, by its hash alone" {
  expect check_against(steps, steps, each("de", "fr"), :on([])) fails Conflict.mismatch(
    "de.guide.json",
    4,
  )
  check_against(steps, steps, "es", :on([]))
}

test "a damaged guide is only a conflict if its language would lose its files" {
  folder = io.Folder.open_or_create("out")
  folder.save("es.guide.json", "damaged")
  folder.save("es.index.{"0f".repeat(32)}.jsonl", "")
  expect check(folder, history_of(steps), site_of(steps, "en")) fails Conflict.damaged_guide("es")
  check(folder, history_of(steps), site_of(steps, "es"))
}
