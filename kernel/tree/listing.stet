// Lists a folder's entries in the order of their names.

part of tree

pub fn Tree.list(self, folder: Slot) -> List<(Text, FileId)> fails Error {
  number = @as_folder(folder) else fail :not_a_folder
  var files = @entries.all(number)
  if @departing is some(file) and @nodes[file].parent == number {
    files.retain(other => other != file)
  }

  if 4 < files.size <= name_order.max_count {
    // A caller that lists a folder usually goes on to ask for statuses, which need the stamps.
    for file in files {
      @nodes.prefetch(file)
      @stamps.prefetch(file)
    }

    // Long names can stay tied for too many rounds.
    long_count = files.count(file => @nodes[file].name.is_long())
    if long_count <= files.size / 8 { return @list_short_names(files) }
  }

  listed = List.filled_by(files.size, index => {
    @prefetch_ahead(files, index)
    @entry(files[index])
  })

  listed.sorted_by(entry => entry.0[..])
}

fn Tree.list_short_names(self, files: [Slot]) -> List<(Text, FileId)> {
  order = name_order.order(files.size, (index, offset) => {
    @names.word_at(@nodes[files[index]].name, offset)
  })

  order.map(index => @entry(files[index]))
}

inline fn Tree.entry(self, file: Slot) -> (Text, FileId) {
  (@names.text(@nodes[file].name), @id_of(file))
}
