// Why a save failed, and the words for each reason.
import system { FsError }

pub type SaveTrouble =
  | no_home             // HOME isn't set, and no file was given.
  | unusable_lock_file  // One is there, and can't be opened.
  | other_file          // The file in the save's place isn't this game's own.
  | interrupted
  | disk(FsError)

// These have to fit on a song's top row, after its title, its presses and "Not saved".
pub fn SaveTrouble.message(self) -> Text {
  match self {
    :no_home => "HOME isn't set"
    :unusable_lock_file => "can't open .lock file"
    :other_file | :disk(:exists | :changed) => "another file is there"
    :interrupted => "it was interrupted"
    :disk(:missing | :not_folder) => "its folder is missing"
    :disk(:is_folder) => "it's a folder"
    :disk(:not_file) => "it's not a file"
    :disk(:busy) => "already in use"
    :disk(:denied) => "permission denied"
    :disk(:full) => "the disk is full"
    :disk(:read_only) => "the disk is read-only"
    :disk(:invalid) => "its path isn't valid"
    :disk(:other) => "the disk failed"
    :disk(reason) => reason.name.replace("_", " ")
  }
}

// Says why the game won't start on a save that it couldn't lock or read.
pub fn refusal(reason: FsError) -> Text {
  message = SaveTrouble.disk(reason).message()
  if reason is :busy { message } else { "it can't be read: {message}" }
}
