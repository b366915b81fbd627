// The path to a changed file, which grows at the front as the change is told to higher folders.

import ./lineage { Lineage }
import ./records { max_path_size }
import ./tree { FolderNumber, Tree }

pub type Trail {
  // The path is bytes[start..], and leads from the folder.
  bytes: [u8; max_path_size] = [0; max_path_size],
  start: Size = max_path_size,
  folder: FolderNumber,
  is_too_long: Bool = false,
  // The latest move of any folder that the path names.
  pub readonly last_move: u64 = 0,
} where start <= max_path_size

pub inline fn Trail.new(folder: FolderNumber, name: [u8]) -> Trail {
  var trail = Trail { folder }
  trail.prepend(name)
  trail
}

// This is none if a record couldn't hold it.
pub fn Trail.path(self) -> [u8]? {
  if @is_too_long { none } else { @bytes[@start..] }
}

// It gives up once the path is too long, so it climbs at most 512 folders however deep they nest.
pub fn Trail.climb_to(edit self, files: Tree, lineage: Lineage, top: FolderNumber) {
  while @folder != top and not @is_too_long {
    @prepend("/")
    @prepend(files.folder_name(@folder))
    @last_move = max(@last_move, lineage.last_move(@folder))
    @folder = lineage.parent(@folder) else panic("a top is above the folders that it covers")
  }
}

inline fn Trail.prepend(edit self, part: [u8]) {
  if part.size > @start {
    @is_too_long = true
    return
  }

  @start -= part.size
  @bytes[@start..@start + part.size].copy_from(part)
}
