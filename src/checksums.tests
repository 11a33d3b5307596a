import ./history
import ./model { Step }
import ./phone { Mirror }
import ./site { Sharing }
import ./volunteer

const translated: List<Step> = [:translate(:maps, :de, :full), :translate(:notes, :fr, :full)]

// The tag de-ch sorts after de, but its files sort before de's.
table Listings | language: Str {
  english      | "en"
  german       | "de"
  swiss        | "de-ch"
}

fn bundles_of(steps: [Step], listings: Listings, is_shared: Bool) -> List<Bundle> {
  events = history.parse(model.history_text(model.events_of(translated + steps)))
  sharing: Sharing = if is_shared { :on([]) } else { :off }
  site.build(events, listings.language, 1_000_000, sharing).bundles
}

test "the list has a line for each file, in the order of the names' bytes" (
  steps: List<Step>,
  listings: Listings,
  is_shared: Bool,
) {
  bundles = bundles_of(steps, listings, is_shared)
  files = bundles.flat_map(made => made.change_files + [made.index, made.guide_file()])
  mirror: Mirror = Map.of(files, file => (file.name, file.contents))
  expect Checksums.of(bundles)
    == Checksums { text: volunteer.list_of(mirror), file_count: mirror.size }
}

test "an empty index is listed like any other" {
  hash = "e3b0c44298fc1c149afbf4c8996fb92427ae41e4649b934ca495991b7852b855"
  list = Checksums.of(bundles_of([:withdraw_translation(:notes, :fr)], :english, true))
  expect list.text.lines().has("{hash}  fr.index.{hash}.jsonl")
}
