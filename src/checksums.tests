import ./fixtures { mirror_of, site_of }
import ./model { Step }
import ./site { Sharing }
import ./volunteer

// The index is large enough for change files to pay.
const first_day: List<Step> = [
  :release(:notes, :v1, :plain),
  :release(:notes, :v2, :plain),
  :release(:notes, :v3, :plain),
  :translate(:maps, :de, :full),
  :translate(:notes, :fr, :full),
  :next_day,
]

// The tag de-ch sorts after de, but its files sort before de's. A tag may also be any word that's
// in a file's name.
table Listings | language: Str {
  english      | "en"
  german       | "de"
  swiss        | "de-ch"
  index        | "index"
  guide        | "guide"
}

fn bundles_of(steps: [Step], listings: Listings, is_shared: Bool) -> List<Bundle> {
  sharing: Sharing = if is_shared { :on([]) } else { :off }
  site_of(first_day + steps, listings.language, sharing).bundles
}

test "the list has a line for each file, in the order of the names' bytes" (
  steps: List<Step>,
  listings: Listings,
  is_shared: Bool,
) {
  bundles = bundles_of(steps, listings, is_shared)
  mirror = mirror_of(bundles)
  expect Checksums.of(bundles)
    == Checksums { text: volunteer.list_of(mirror), file_count: mirror.size }
}

test "an empty index is listed like any other" {
  hash = "e3b0c44298fc1c149afbf4c8996fb92427ae41e4649b934ca495991b7852b855"
  list = Checksums.of(bundles_of([:withdraw_translation(:notes, :fr)], :english, true))
  expect list.text.lines().has("{hash}  fr.index.{hash}.jsonl")
}

test "any list that a build writes is known as one" (
  steps: List<Step>,
  listings: Listings,
  is_shared: Bool,
) {
  expect is_list(Checksums.of(bundles_of(steps, listings, is_shared)).text)
}

test "a list that no build could have written is someone else's" {
  list = Checksums.of(bundles_of([:withdraw_release(:notes, :v1)], :english, false)).text
  lines = list.lines().map(line => "{line}\n")
  expect lines[0].contains("  de.changes.")
  hash = "0f".repeat(32)
  others: List<Text> = [
    "",
    "\n",
    "{hash}  apks/maps-1.0.apk\n",
    "{hash}  app.apk\n" + list,
    list + "{hash}  maps.apk\n",
    "{hash}  SHA256SUMS\n" + list,
    "# Checked in March\n" + list,
    list + "\n",
    list + list,
    list.trim_end(),
    list.replace("\n", "\r\n"),
    list.replace("  ", " *"),
    list.replace("  ", "  ./"),
    list.replace("  de.guide", "0  de.guide"),
    hash + list[hash.size..],
    lines.reversed().join(""),
    lines.filter(line => line.contains(".guide.")).join(""),
    lines.filter(line => line.contains(".jsonl")).join(""),
    lines.filter(line => not line.contains("fr.index.")).join(""),
    list + "{hash}  fr.index.{hash}.jsonl\n",
  ]

  expect others.filter(other => is_list(other)) == []
  expect not is_list(concat([list, [0xff, '\n']]))
}
