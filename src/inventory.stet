// Finds out what's in the folder and whose it is, without changing anything. Each spec function
// says what the calls so far have found.
import io
import ./checksums
import ./guide_format { Guide }
import ./naming

// A file that was found to hold a guide.
pub data FoundGuide { name: Text, guide: Guide }

pub fn names_of_kind(folder: io.Folder, kind: naming.FileKind) -> List<Text> {
  folder.list_names().filter(name => naming.kind_of(name) == kind)
}

pub spec fn was_folder(name: Str) -> Bool {
  any io.Folder.stat(_, path) returned found { path == name and found?.kind == :folder }
}

pub spec fn was_not_folder(name: Str) -> Bool {
  any io.Folder.stat(_, path) returned found { path == name and found?.kind != :folder }
}

// A folder is someone else's, even if it's named like an index or a change file.
pub fn is_folder(folder: io.Folder, name: Str) -> Bool {
  claim if succeeds {
    if result { was_folder(name) } else { was_not_folder(name) }
  }

  folder.stat(name)?.kind == :folder
}

pub spec fn was_read_as_guide(name: Str) -> Bool {
  any io.Folder.read(_, path, _) returned contents {
    path == name and guide_format.holds_a_guide(contents)
  }
}

// Returns none for someone else's file, folder or link that's only named like a guide.
pub fn read_guide(folder: io.Folder, name: Str) -> FoundGuide? {
  claim if succeeds { (result is not none) == was_read_as_guide(name) }
  claim if succeeds and result is some(found) {
    found.name == name and any io.Folder.read(_, path, _) returned contents {
      path == name and guide_format.holds(contents, found.guide)
    }
  }

  // A guide that can't be read mustn't pass for someone else's, or its files would be removed.
  claim if succeeds {
    io.Folder.read(path: name) returned _
      or io.Folder.read(path: name) failed io.Error { reason: :is_folder | :link | :not_file, .. }
  }

  contents = folder.read(name) catch io.Error { reason: :is_folder | :link | :not_file, .. } {
    return none
  }

  guide = try guide_format.parse_guide(contents)
  FoundGuide { name, guide }
}

// True if the folder has been listed, and each guide in that list has been read.
pub spec fn has_read_every_guide() -> Bool {
  any io.Folder.list_names(_, _) returned names {
    every name in names {
      naming.kind_of(name) != :guide or read_guide(name: name) returned _
    }
  }
}

// Returns the guides in the order of their names.
pub fn read_guides(folder: io.Folder) -> List<FoundGuide> {
  claim if succeeds { has_read_every_guide() }
  claim if succeeds {
    every read_guide(_, _) returned found { found is not some(guide) or result.has(guide) }
  }

  var guides = List<FoundGuide>()
  names = folder.list_names()
  for at, name in names {
    invariant every done in names[..at] {
      naming.kind_of(done) != :guide or read_guide(name: done) returned _
    }

    if naming.kind_of(name) == :guide and read_guide(folder, name) is some(guide) {
      guides.push(guide)
    }
  }

  guides
}

// True if the name of the language's guide was found to hold a real guide, or nothing.
pub spec fn was_guide_or_free(language: Str) -> Bool {
  was_read_as_guide("{language}.guide.json")
    or io.Folder.exists(path: "{language}.guide.json") returned false
}

// True if something other than a guide has the name of the language's guide.
pub fn is_guide_name_taken(folder: io.Folder, language: Str) -> Bool {
  claim if succeeds { result or was_guide_or_free(language) }

  name = naming.guide_name(language)
  folder.exists(name) and read_guide(folder, name) is none
}

pub spec fn was_read_as_list() -> Bool {
  any io.Folder.read(_, path, _) returned contents {
    path == naming.list_name and checksums.is_list(contents)
  }
}

// Returns false if there's no list, or if someone else's file, folder or link has its name.
pub fn has_old_list(folder: io.Folder) -> Bool {
  contents = folder.read(naming.list_name) catch io.Error {
    reason: :missing | :is_folder | :link | :not_file,
    ..,
  } {
    return false
  }

  checksums.is_list(contents)
}
