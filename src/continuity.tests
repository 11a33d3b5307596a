import ./fixtures { history_of, site_of }
import ./model { Step }
import ./site { Sharing }

const steps: List<Step> = [:translate(:maps, :de, :plain), :translate(:maps, :fr, :plain)]

// Checks a build against just the German guide that these steps gave, with English as the shared
// part.
fn check_against(published: [Step], next: [Step], language: Str, sharing: Sharing) {
  made = site_of(published, "en", :on([])).bundles[0]
  found = FoundGuide { name: "de.guide.json", guide: made.guide }
  check([found], history_of(next), site_of(next, language, sharing))
}

test "a build of either form carries on from a two-part guide" {
  check_against(steps, steps + [:withdraw(:maps)], "en", each<Sharing>(:off, :on([]), :on(["de"])))
}

test "a two-part guide doesn't match if either of its indexes differs" {
  other = each<Step>(:translate(:maps, :de, :odd), :list(:notes, :odd))
  expect check_against(
    steps + [:list(:maps, :plain)],
    steps + [other],
    "en",
    :on([]),
  ) fails Conflict.mismatch("de.guide.json", 5)
}

test "the shared part is judged as this build's listings' language, by its hash alone" {
  expect check_against(steps, steps, each("de", "fr"), :on([])) fails Conflict.mismatch(
    "de.guide.json",
    4,
  )
  check_against(steps, steps, "es", :on([]))
}
