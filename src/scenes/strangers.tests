// Puts things that no build made in the published folder, and sees what became of them.
import file_details
import io
import system
import server/scenarios { main_host, remove_file, write_file }
import /src/main { folder }

// Something that no build made, to put at one of the catalog's names.
pub type Stranger =
  | text(Text)
  | json_file
  | cut_guide(size: u8)
  | quoted_guide
  | link_to_copy
  | link_to_guide
  | broken_link
  | full_folder
  | empty_folder
  | pipe

pub fn Stranger.kind(self) -> system.FileKind {
  match self {
    :text(_) | :json_file | :cut_guide(_) | :quoted_guide => :file
    :link_to_copy | :link_to_guide | :broken_link => :link
    :full_folder | :empty_folder => :folder
    :pipe => :pipe
  }
}

// These aren't files, so they can't be saved over, and they need no French guide to be made from.
pub const non_files: List<Stranger> = [
  :link_to_guide,
  :broken_link,
  :full_folder,
  :empty_folder,
  :pipe,
]

// `folder` has only the plain files, so this is how a test sees a link or an empty folder.
pub fn kind_at(name: Str) -> system.FileKind? {
  main_host().edit_disk(disk => {
    with Fs, Disk, FileInfo, FileControl = edit disk {
      io.Folder.open_to_read("out").stat(name)?.kind catch e { panic("{e}") }
    }
  })
}

// Puts a symbolic link in place of any file at the path.
pub fn write_link(path: Str, target: Str) {
  remove_file(path)
  main_host().edit_disk(disk => {
    with Fs, Disk, FileInfo, FileControl = edit disk {
      file_details.make_symlink(system.any_path(target), system.any_path(path)) catch e {
        panic("{e}")
      }
    }
  })
}

// Puts the stranger in place of any file of that name. Those that are made from a guide use the
// French one.
pub fn plant(stranger: Stranger, name: Str) {
  before = folder("out")
  path = "out/{name}"
  remove_file(path)
  match stranger {
    :text(text) => write_file(path, text)
    :json_file => write_file(path, `{"edition":2,"date":"2027-01-01","index":"contents.html"}`)
    :cut_guide(size) => {
      guide = before["fr.guide.json"]
      write_file(path, guide.first_bytes(size % (guide.size - 1)))
    }
    :quoted_guide => write_file(path, "Here's a sample: {before["fr.guide.json"]}")
    :link_to_copy => {
      write_file("{path}.saved", before["fr.guide.json"])
      write_link(path, "{name}.saved")
    }
    :link_to_guide => write_link(path, "de.guide.json")
    :broken_link => write_link(path, "nowhere")
    :full_folder => write_file("{path}/page", "mine")
    :empty_folder => {
      write_file("{path}/page", "mine")
      remove_file("{path}/page")
    }
    :pipe => main_host().edit_disk(disk => {
      with Fs, Disk, FileInfo, FileControl = edit disk {
        file_details.make_pipe("out/{name}", 0x1a4) catch e { panic("{e}") }
      }
    })
  }
}
