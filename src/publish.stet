// Puts a site in a folder, in an order that keeps every guide's files there at every moment.
import io
import ./bundle { Bundle, File, FoundGuide }
import ./site { Site }

// Something that isn't a guide has the name that one needs.
pub data NameTaken { name: Text }

fn names_of_kind(folder: io.Folder, kind: bundle.FileKind) -> List<Text> {
  folder.list_names().filter(name => bundle.kind_of(name) == kind)
}

spec fn is_saved(file: File) -> Bool {
  any io.Folder.save(_, name, contents, _, durable) returned _ {
    name == file.name and contents == file.contents.bytes and durable
  }
}

spec fn is_guide_saved(made: Bundle) -> Bool {
  any io.Folder.save(_, name, contents, _, durable) returned _ {
    name == "{made.language}.guide.json" and bundle.spells_guide(contents, made.guide) and durable
  }
}

fn save_bundle(folder: io.Folder, made: Bundle) {
  // Only the bundle's files are saved, and its guide only once the others are safely on disk.
  claim before io.Folder.save(_, name, contents, _, _) {
    files = [made.index] + made.change_files
    if name == "{made.language}.guide.json" {
      bundle.spells_guide(contents, made.guide) and every file in files { is_saved(file) }
    } else {
      any file in files { name == file.name and contents == file.contents.bytes }
    }
  }

  claim if succeeds { is_guide_saved(made) }

  folder.save(made.index.name, made.index.contents)
  for file in made.change_files { folder.save(file.name, file.contents) }
  guide = made.guide_file()
  folder.save(guide.name, guide.contents)
}

pub spec fn was_read_as_guide(name: Str) -> Bool {
  any io.Folder.read(_, path, _) returned contents {
    path == name and bundle.holds_a_guide(contents)
  }
}

// Returns none for someone else's file, folder or link that's only named like a guide.
fn read_guide(folder: io.Folder, name: Str) -> FoundGuide? {
  claim if succeeds { (result is not none) == was_read_as_guide(name) }
  claim if succeeds and result is some(found) {
    found.name == name and io.Folder.read(path: name) returned found.contents
  }

  // A guide that can't be read mustn't pass for someone else's, or its files would be removed.
  claim if succeeds {
    io.Folder.read(path: name) returned _
      or io.Folder.read(path: name) failed io.Error { reason: :is_folder | :link | :not_file, .. }
  }

  contents = folder.read(name) catch io.Error { reason: :is_folder | :link | :not_file, .. } {
    return none
  }

  guide = try bundle.parse_guide(contents)
  FoundGuide { name, contents, guide }
}

pub fn check_guide_names(folder: io.Folder, published: Site) {
  for made in published.bundles {
    name = made.guide_file().name
    if folder.exists(name) and read_guide(folder, name) is none { fail NameTaken { name } }
  }
}

fn remove_other_guides(folder: io.Folder, published: Site) {
  claim before io.Folder.remove(_, name, _) { bundle.kind_of(name) == :guide }

  kept = published.bundles.map(made => made.guide_file().name)
  for name in names_of_kind(folder, :guide) {
    if not kept.has(name) and read_guide(folder, name) is not none { folder.remove(name) }
  }
}

// True if the folder has been listed, and each guide in that list has been read.
spec fn has_read_every_guide() -> Bool {
  any io.Folder.list_names(_, _) returned names {
    every name in names {
      bundle.kind_of(name) != :guide or read_guide(name: name) returned _
    }
  }
}

// Returns the guides in the order of their names.
pub fn read_guides(folder: io.Folder) -> List<FoundGuide> {
  claim if succeeds { has_read_every_guide() }
  claim if succeeds {
    every read_guide(_, _) returned found { found is not some(guide) or result.has(guide) }
  }

  var guides = List<FoundGuide>()
  names = folder.list_names()
  for at, name in names {
    invariant every done in names[..at] {
      bundle.kind_of(done) != :guide or read_guide(name: done) returned _
    }

    if bundle.kind_of(name) == :guide and read_guide(folder, name) is some(guide) {
      guides.push(guide)
    }
  }

  guides
}

fn remove_unnamed_files(folder: io.Folder) {
  // A killed build may have left a guide that isn't on disk yet, and the old one mustn't come back.
  claim before io.Folder.remove(_, _, _) { io.Folder.sync returned _ }

  // A file is removed only if none of the guides names it.
  claim before io.Folder.remove(_, _, _) { has_read_every_guide() }
  claim before io.Folder.remove(_, name, _) {
    every read_guide(_, _) returned found {
      found is not some(guide) or not guide.contents.contains(name)
    }
  }

  folder.sync()
  guides = read_guides(folder)
  for name in names_of_kind(folder, :data) {
    if not guides.any(guide => guide.contents.contains(name)) { folder.remove(name) }
  }
}

// The caller holds the folder's lock, and has checked the guides' names.
pub fn publish(folder: io.Folder, published: Site) {
  // Only files with the catalog's own kinds of name are ever removed.
  claim before io.Folder.remove(_, name, _) { bundle.kind_of(name) != :foreign }

  // An index or a change file is only removed under the rules of remove_unnamed_files, and nothing
  // removes the guide of a language that's being published.
  claim never uses io.Folder.remove except [remove_other_guides, remove_unnamed_files]
  claim before io.Folder.remove(_, name, _) {
    bundle.kind_of(name) == :data
      or every made in published.bundles { name != "{made.language}.guide.json" }
  }

  // Anyone might use a name like a guide's, so only a real guide is removed.
  claim before io.Folder.remove(_, name, _) {
    bundle.kind_of(name) != :guide or was_read_as_guide(name)
  }

  claim never uses files except [files.read, io.Folder.save, io.Folder.remove, io.Folder.sync]

  // Nothing is saved but the site's own files, and every language's guide is.
  claim never uses io.Folder.save except [save_bundle]
  claim before save_bundle(_, made) {
    any own in published.bundles { identical(own, made) }
  }

  claim if succeeds {
    every made in published.bundles { is_guide_saved(made) }
  }

  remove_unnamed_files(folder)  // What failed builds left could otherwise fill the disk.
  for made in published.bundles { save_bundle(folder, made) }
  remove_other_guides(folder, published)
  remove_unnamed_files(folder)
}
