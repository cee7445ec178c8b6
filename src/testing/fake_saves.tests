// Stands in for the save file, in tests of the screen and the keys.
import ../progress { Progress, Saves }
import ../save_trouble { SaveTrouble }

pub shared type FakeSaves {
  pub trouble: SaveTrouble? = none,
  pub tries: Int = 0,
  pub kept: Progress? = none,
}

pub FakeSaves is Saves {
  fn save(edit self, latest: Progress) -> Saves.save {
    @tries += 1
    if @trouble is some(why) { return :not_saved(why) }
    @kept = latest
    :saved
  }
}
