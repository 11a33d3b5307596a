// Takes the model's histories into the program, and its files back out for a phone to read.
import ./bundle { Bundle }
import ./history { Event }
import ./model { Dated, Step }
import ./phone { Mirror }
import ./site { Sharing, Site }

pub const example: Str = embed "../example/history.jsonl"
pub const tides: Str = embed "../example/tides.jsonl"

// A budget that holds every change file that's worth having.
pub const plenty = 1_000_000

// Which languages are in two parts.
pub table Form | sharing: Sharing {
  whole        | :off
  shared       | :on([])
  but_de       | :on(["de"])
}

pub fn parsed(events: [Dated]) -> List<Event> { history.parse(model.history_text(events)) }

pub fn history_of(steps: [Step]) -> List<Event> { parsed(model.events_of(steps)) }

pub fn site_of(
  steps: [Step],
  language: Str = "en",
  sharing: Sharing = :off,
  has_list: Bool = false,
) -> Site {
  site.build(history_of(steps), language, plenty, sharing, has_list)
}

// Returns each bundle's guide, index and change files.
pub fn mirror_of(bundles: [Bundle]) -> Mirror {
  files = bundles.flat_map(bundle => bundle.change_files + [bundle.index, bundle.guide_file()])
  Map.of(files, file => (file.name, file.contents))
}

pub fn total_bytes(mirror: Mirror) -> Int { mirror.values().sum(contents => contents.size) }
