// The whole evening: a plan for every song, and which one is on the screen.
import ./attempt { Attempt }
import ./progress { Damage, Progress, Saves }
import ./save_trouble { SaveTrouble }
import ./set_list { songs }

pub type Dialog = rules | hint | clear | bring_back | quit

pub data Game {
  attempts: List<Attempt>,
  chosen: Size = 0,
  is_song_open: Bool = false,
  dialog: Dialog? = none,
  save_trouble: SaveTrouble? = none,  // why the latest try at saving failed
} where chosen < attempts.size

// No song but the one at `index` has been touched.
pub spec fn Game.differs_only_at(self, index: Int, earlier: Game) -> Bool {
  @attempts.size == earlier.attempts.size and every other in 0..@attempts.size {
    other == index or identical(@attempts[other], earlier.attempts[other])
  }
}

pub fn Game.new() -> Game { Game { attempts: songs.map(song => Attempt.new(song)) } }

// Starts on the set list, at the first song that isn't covered.
pub fn Game.resume(saved: Progress) -> Game {
  claim if succeeds { result.progress() == saved }
  claim if succeeds {
    every attempt in result.attempts { attempt.edits.is_empty() }
  }

  if saved.songs.size != songs.size { fail Damage.other_songs }
  var attempts = List<Attempt>()
  for index, song in songs { attempts.push(Attempt.resume(song, saved.songs[index])) }
  Game { chosen: attempts.find_where(attempt => not attempt.is_covered()) else 0, attempts }
}

pub fn Game.progress(self) -> Progress {
  claim result.songs.size == @attempts.size and every index, attempt in @attempts {
    result.songs[index].plan == attempt.plan and result.songs[index].best == attempt.best
  }

  Progress { songs: @attempts.map(attempt => attempt.saved()) }
}

pub fn Game.save(edit self) {
  @save_trouble = match Saves.save(@progress()) {
    :saved => none
    :not_saved(why) => why
    :timed_out | :canceled | :malformed => :interrupted
  }
}

pub fn Game.covered_count(self) -> Int { @attempts.count(attempt => attempt.is_covered()) }

pub fn Game.clear_plan(edit self) {
  claim @chosen == old @chosen and @differs_only_at(@chosen, old self)
  claim @attempts[@chosen].is_blank() and @attempts[@chosen].edits.is_empty()
  claim identical(@attempts[@chosen].song, (old @attempts)[@chosen].song)
  claim @attempts[@chosen].best == (old @attempts)[@chosen].best

  @attempts[@chosen] = @attempts[@chosen].cleared()
}

pub fn Game.bring_back_best(edit self) {
  claim @chosen == old @chosen and @differs_only_at(@chosen, old self)
  claim if (old @attempts)[@chosen].best is some(best) {
    @attempts[@chosen].plan == best and @attempts[@chosen].edits.is_empty()
  }

  claim @attempts[@chosen].best == (old @attempts)[@chosen].best

  if @attempts[@chosen].back_at_best() is some(attempt) { @attempts[@chosen] = attempt }
}

// Opens the next song that isn't covered yet, or the set list if they all are.
pub fn Game.move_on(edit self) {
  claim identical(@attempts, old @attempts)

  for ahead in 1..=@attempts.size {
    index = (@chosen + ahead) % @attempts.size
    if not @attempts[index].is_covered() {
      @chosen = index
      return
    }
  }

  @is_song_open = false
}
