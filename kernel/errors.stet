// Why a call was refused. A call that's refused changes nothing.
pub type Error =
  | no_such_file
  | bad_name
  | already_exists
  | not_a_folder
  | is_a_folder
  | not_empty
  | is_root
  | inside_itself
  | buffer_too_small(Size)
  | no_such_task
  | no_such_watch
  | out_of_watch_ids
  | no_such_user
  | too_many_watches

pub Error is Shown {
  fn text(self) -> Text {
    match self {
      :no_such_file => "there's no such file"
      :bad_name => "a name has 1 to 255 bytes, has no / or NUL, and isn't . or .."
      :already_exists => "the folder already has a file with that name"
      :not_a_folder => "the file isn't a folder"
      :is_a_folder => "a folder can't be written, or replaced by a file"
      :not_empty => "the folder isn't empty"
      :is_root => "the root can't be moved or removed"
      :inside_itself => "a folder can't be moved inside itself"
      :buffer_too_small(needed) => "the next read needs a buffer of {needed} bytes"
      :no_such_task => "there's no such task"
      :no_such_watch => "the task has no such watch"
      :out_of_watch_ids => "the task has used every number that a watch can have"
      :no_such_user => "there's no such user"
      :too_many_watches => "the user has as many watches as max_watches allows"
    }
  }
}
