// Refuses a build if something is in the way of a file that it has to save. `--force` skips none of
// these checks.
import io
import ./inventory
import ./naming
import ./site { Site }

// What has a name that the build needs.
pub type Obstacle = not_a_guide(name: Text) | not_a_list | not_a_file(name: Text)

// True if the name was found to hold a plain file, or nothing.
spec fn was_file_or_free(name: Str) -> Bool {
  any io.Folder.stat(_, path) returned found {
    path == name and (found is not some(stat) or stat.kind == :file)
  }
}

pub spec fn is_clear_for_guides(site: Site) -> Bool {
  every bundle in site.bundles { inventory.was_guide_or_free(bundle.language) }
}

// True if nothing is in the way of the site's indexes and change files.
pub spec fn is_clear_for_files(site: Site) -> Bool {
  every bundle in site.bundles {
    was_file_or_free(bundle.index.name)
      and every file in bundle.change_files { was_file_or_free(file.name) }
  }
}

fn check_guide_names(folder: io.Folder, site: Site) {
  claim if succeeds { is_clear_for_guides(site) }

  for bundle in site.bundles {
    if inventory.is_guide_name_taken(folder, bundle.language) {
      fail Obstacle.not_a_guide(naming.guide_name(bundle.language))
    }
  }
}

fn check_list_name(folder: io.Folder) {
  if folder.exists(naming.list_name) and not inventory.has_old_list(folder) {
    fail Obstacle.not_a_list
  }
}

// Only a plain file can be saved over. Of the names that hold anything else, the first is reported.
fn check_file_names(folder: io.Folder, site: Site) {
  claim if succeeds { is_clear_for_files(site) }

  names = site.bundles.flat_map(bundle => bundle.file_names()).sorted()
  for name in names {
    if folder.stat(name) is some(found) and found.kind != :file { fail Obstacle.not_a_file(name) }
  }
}

pub fn check(folder: io.Folder, site: Site) {
  claim if succeeds { is_clear_for_guides(site) and is_clear_for_files(site) }

  check_guide_names(folder, site)
  if site.list is not none { check_list_name(folder) }
  check_file_names(folder, site)
}
