// Puts a site in a folder, in an order that keeps every guide's files there at every moment.
import io
import ./bundle { Bundle, File }
import ./guide_format
import ./inventory { FoundGuide }
import ./naming
import ./site { Site }

spec fn is_saved(file: File) -> Bool {
  any io.Folder.save(_, name, contents, _, durable) returned _ {
    name == file.name and contents == file.contents.bytes and durable
  }
}

spec fn is_guide_saved(bundle: Bundle) -> Bool {
  any io.Folder.save(_, name, contents, _, durable) returned _ {
    name == "{bundle.language}.guide.json"
      and guide_format.spells_guide(contents, bundle.guide)
      and contents == bundle.guide_file().contents.bytes
      and durable
  }
}

spec fn are_guides_saved(site: Site) -> Bool {
  every bundle in site.bundles { is_guide_saved(bundle) }
}

fn save_bundle(folder: io.Folder, bundle: Bundle) {
  // Only the bundle's files are saved, and its guide only once the others are safely on disk.
  claim before io.Folder.save(_, name, contents, _, _) {
    files = [bundle.index] + bundle.change_files
    if name == "{bundle.language}.guide.json" {
      guide_format.spells_guide(contents, bundle.guide) and every file in files { is_saved(file) }
    } else {
      any file in files { name == file.name and contents == file.contents.bytes }
    }
  }

  claim if succeeds { is_guide_saved(bundle) }

  folder.save(bundle.index.name, bundle.index.contents)
  for file in bundle.change_files { folder.save(file.name, file.contents) }
  guide = bundle.guide_file()
  folder.save(guide.name, guide.contents)
}

fn remove_old_list(folder: io.Folder) {
  claim before io.Folder.remove(_, name, durable) { name == naming.list_name and durable }
  claim if succeeds {
    inventory.was_read_as_list() == (io.Folder.remove returned _)
  }

  // A list that can't be read mustn't pass for someone else's, or it would go out of date.
  claim if succeeds {
    io.Folder.read(path: naming.list_name) returned _
      or io.Folder.read(path: naming.list_name) failed io.Error {
        reason: :missing | :is_folder | :link | :not_file,
        ..,
      }
  }

  if inventory.has_old_list(folder) { folder.remove(naming.list_name) }
}

fn remove_other_guides(folder: io.Folder, site: Site) {
  claim before io.Folder.remove(_, name, _) { naming.kind_of(name) == :guide }

  kept = site.bundles.map(bundle => naming.guide_name(bundle.language))
  for name in inventory.names_of_kind(folder, :guide) {
    if not kept.has(name) and inventory.read_guide(folder, name) is not none { folder.remove(name) }
  }
}

fn remove_unnamed_files(folder: io.Folder) {
  // A killed build may have left a guide that isn't on disk yet, and the old one mustn't come back.
  claim before io.Folder.remove(_, _, _) { io.Folder.sync returned _ }

  // A file is removed only if none of the guides names it.
  claim before io.Folder.remove(_, _, _) { inventory.has_read_every_guide() }
  claim before io.Folder.remove(_, name, _) {
    every inventory.read_guide(_, _) returned outcome {
      outcome is not some(found) or not found.guide.links_to(name)
    }
  }

  folder.sync()
  guides = inventory.read_guides(folder)
  for name in inventory.names_of_kind(folder, :data) {
    if not guides.any(found => found.guide.links_to(name))
        and not inventory.is_folder(folder, name) {
      folder.remove(name)
    }
  }
}

// A guide that was copied to another language's name keeps its own language's old files in the
// folder, even once that has new ones. This returns the names of such copies, each one after the
// copies that keep its language's files, unless they form a ring.
fn copies_in_order(guides: [FoundGuide]) -> List<Text> {
  var waiting = guides.filter(found => found.name != found.guide.own_name())
  var names = List<Text>()
  while not waiting.is_empty() {
    at = waiting.find_where(found => waiting.all(other => other.guide.own_name() != found.name))
    names.push(waiting.remove(at else 0).name)
  }

  names
}

// Returns the bundles' positions. The shared files come before any guide that names them. Then come
// the bundles that replace a copy of a guide, and then the rest.
fn saving_order(site: Site, guides: [FoundGuide]) -> List<Int> {
  claim every at in 0..site.bundles.size { result.has(at) }
  claim every at in result { 0 <= at < site.bundles.size }
  claim every bundle in site.bundles {
    bundle.guide.shared is not some(links)
      or (result.size > 0
        and site.bundles[result[0]].guide.shared is none
        and site.bundles[result[0]].guide.own == links)
  }

  var order = List<Int>()
  if site.bundles.any(bundle => bundle.guide.shared is not none) {
    shared_at = site.bundles.find_where(bundle => bundle.language == site.listing_language)
      else panic("the listings' language is always built")
    order.push(shared_at)
  }

  for name in copies_in_order(guides) {
    at = site.bundles.find_where(bundle => naming.guide_name(bundle.language) == name) else continue
    order.push_unique(at)
  }

  for at in 0..site.bundles.size { order.push_unique(at) }
  order
}

spec fn was_replaced(name: Str) -> Bool {
  any save_bundle(_, bundle) returned _ { name == "{bundle.language}.guide.json" }
}

// Saves each language, and removes its old files before the next. Old shared files go with the last
// guide that names them. The folder is only listed at the start, since a mirror may have many other
// files.
fn replace_bundles(folder: io.Folder, site: Site) {
  // An old file is removed only once each guide that names it has been replaced on the disk.
  claim before io.Folder.remove(_, _, _) { inventory.has_read_every_guide() }
  claim before io.Folder.remove(_, name, _) {
    every inventory.read_guide(_, _) returned outcome {
      outcome is not some(found) or not found.guide.links_to(name) or was_replaced(found.name)
    }
  }

  // Nor is it a file that a new guide names.
  claim before io.Folder.remove(_, name, _) {
    every bundle in site.bundles {
      name != bundle.index.name and every file in bundle.change_files { name != file.name }
    }
  }

  // A two-part guide is saved only once the shared files that it names have been.
  claim before save_bundle(_, bundle) {
    bundle.guide.shared is not some(links)
      or any save_bundle(_, shared) returned _ { shared.guide.own == links }
  }

  claim if succeeds { are_guides_saved(site) }

  old_files = inventory.names_of_kind(folder, :data)
  var standing = inventory.read_guides(folder)
  order = saving_order(site, standing)
  for turn, at in order {
    invariant every done in order[..turn] { is_guide_saved(site.bundles[done]) }
    invariant turn == 0 or any save_bundle(_, first) returned _ {
      first.guide.own == site.bundles[order[0]].guide.own
    }

    invariant every inventory.read_guide(_, _) returned outcome {
      outcome is not some(found) or standing.has(found) or was_replaced(found.name)
    }

    bundle = site.bundles[at]
    save_bundle(folder, bundle)
    guide_name = naming.guide_name(bundle.language)
    replaced = standing.remove(standing.find_where(found => found.name == guide_name) else continue)
    for name in old_files {
      if replaced.guide.links_to(name)
          and not standing.any(found => found.guide.links_to(name))
          and not site.bundles.any(kept => kept.guide.own.links_to(name))
          and not inventory.is_folder(folder, name) {
        folder.remove(name)
      }
    }
  }
}

// Only the catalog's own files are removed, and never the guide of a language that the site has.
// Anyone might use a name like a guide's or the list's, and no build makes a folder.
spec fn may_remove(name: Str, site: Site) -> Bool {
  match naming.kind_of(name) {
    :guide => inventory.was_read_as_guide(name)
      and every bundle in site.bundles { name != "{bundle.language}.guide.json" }
    :data => inventory.was_not_folder(name)
    :list => inventory.was_read_as_list()
    :foreign => false
  }
}

spec fn is_list_of(site: Site, name: Str, contents: [u8]) -> Bool {
  name == naming.list_name and site.list is some(list) and contents == list.text.bytes
}

// The caller holds the folder's lock, and has passed `obstacles.check`.
pub fn publish(folder: io.Folder, site: Site) {
  claim never uses files except [
    files.read,
    io.Folder.save,
    io.Folder.save_new,
    io.Folder.remove,
    io.Folder.sync,
  ]

  // Nothing is saved but the site's own files, and every language's guide is.
  claim never uses io.Folder.save except [save_bundle]
  claim before save_bundle(_, bundle) {
    any own in site.bundles { identical(own, bundle) }
  }

  claim if succeeds { are_guides_saved(site) }

  // Only these four steps remove anything, each under rules of its own as well.
  claim never uses io.Folder.remove except [
    remove_old_list,
    remove_other_guides,
    remove_unnamed_files,
    replace_bundles,
  ]
  claim before io.Folder.remove(_, name, _) { may_remove(name, site) }
  claim before replace_bundles(_, _) {
    remove_unnamed_files returned _ and io.Folder.sync returned _
  }

  // An earlier build's list goes before any other file changes. A new one comes after all that it
  // names, and never takes another file's place.
  claim before io.Folder.remove(_, name, _) {
    name == naming.list_name or remove_old_list returned _
  }

  claim before save_bundle(_, _) { remove_old_list returned _ }
  claim before io.Folder.save_new(_, name, contents, _, durable) {
    is_list_of(site, name, contents) and durable and are_guides_saved(site)
  }

  claim if succeeds { (site.list is not none) == (io.Folder.save_new returned _) }

  remove_old_list(folder)  // It's about to go out of date.
  remove_other_guides(folder, site)
  remove_unnamed_files(folder)  // What failed builds left could otherwise fill the disk.
  replace_bundles(folder, site)
  if site.list is some(list) { folder.save_new(naming.list_name, list.text) }
}
