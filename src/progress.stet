// What's kept from one sitting to the next, and how it's written in a save.
import json { Json }
import ./save_trouble { SaveTrouble }
import ./stage { Move }

// The title only shows that the save is of this song.
pub data SavedSong { title: Text, plan: List<Move>, best: List<Move>? }

pub data Progress { songs: List<SavedSong> }

pub Progress is Json { is_saved = true }

pub port Saves {
  save(latest: Progress) keeps within forever -> saved | not_saved(why: SaveTrouble)
}

pub table Damage  | message: Str {
  empty           | "it's empty"
  cut_short       | "it's cut short or damaged"
  not_a_save      | "it's not a save"
  other_songs     | "it's not a save of these songs"
  impossible_move | "it has a move that the keys couldn't make"
  losing_best     | "it has a best that doesn't win"
}

// There's no newline at the end, so a save that has lost even one byte can't be read.
pub fn Progress.encode(self) -> List<u8> { json.encode(self).into_bytes() }

const opening = `{"songs":`

pub fn decode(contents: [u8]) -> Progress {
  if contents.is_empty() { fail Damage.empty }
  json.decode_saved<Progress>(contents) catch _ {
    begins_as_save = opening.bytes.starts_with(contents.first_items(opening.size))
    fail if begins_as_save { Damage.cut_short } else { Damage.not_a_save }
  }
}

pub proof fn reads_back(saved: Progress) { claim decode(saved.encode()) == saved }
