// The player's work on one song: the plan so far, the edits that led to it, the best win, and the
// bar and loop that the keys act on.
import ./looper { Switch }
import ./performance { Performance, perform }
import ./progress { Damage, SavedSong }
import ./song { Song }
import ./stage { Hands, Move, Press, presses }

// Where the player was when a key changed the plan, and what that bar held until then.
pub data Edit { bar: Size, loop_index: Size, replaced: Move }

pub type Attempt {
  pub readonly song: Song,
  pub readonly plan: List<Move>,
  pub readonly edits: List<Edit> = [],  // those that can be taken back, oldest first
  pub readonly best: List<Move>? = none,
  pub readonly bar: Size = 0,
  pub readonly loop_index: Size = 0,
  pub readonly is_running: Bool = false,  // The bars are going by on their own.
}
  claim @plan.size == @song.bars.size and @bar < @plan.size and @loop_index < @song.loop_count
  claim can_be_typed(@song, @plan)
  claim every made in @edits {
    made.bar < @plan.size
      and made.loop_index < @song.loop_count
      and is_possible(@song, made.replaced)
  }

  // Whatever is done, the song stays the same, and so does the plan for every other bar.
  claim every method { @differs_only_at(@bar, old self) }
  // A best wins its song. A new one is the player's own plan, and has fewer presses than the last.
  claim if @best is some(best) { wins(@song, best) and can_be_typed(@song, best) }
  claim every method {
    (@best == old @best or @best == @plan) and is_same_or_better(@best, old @best)
  }

pub spec fn can_be_typed(song: Song, plan: [Move]) -> Bool {
  every move in plan { is_possible(song, move) }
}

// It doesn't press a switch, or pick up an instrument, that this song doesn't have.
spec fn is_possible(song: Song, move: Move) -> Bool {
  (if move.foot is some(press) { press.loop_index < song.loop_count })
    and if move.hands is :pick_up(picked) { song.instruments().has(picked) }
}

pub spec fn wins(song: Song, plan: [Move]) -> Bool {
  plan.size == song.bars.size and perform(song, plan) returns _ and perform(song, plan).is_win()
}

pub spec fn is_same_or_better(best: List<Move>?, earlier: List<Move>?) -> Bool {
  beaten = earlier else return true
  best is some(plan) and (plan == beaten or presses(plan) < presses(beaten))
}

// If the plan wins, there's a best that's at least as good.
spec fn Attempt.has_counted_plan(self) -> Bool {
  if wins(@song, @plan) { @best is some(best) and presses(best) <= presses(@plan) }
}

pub spec fn Attempt.differs_only_at(self, bar: Int, earlier: Attempt) -> Bool {
  identical(@song, earlier.song)
    and every other in 0..@plan.size { other == bar or @plan[other] == earlier.plan[other] }
}

pub spec fn Attempt.has_same_work(self, other: Attempt) -> Bool {
  @plan == other.plan and @edits == other.edits
}

// It has one more edit, which holds all that the earlier plan has lost.
pub spec fn Attempt.is_edit_of(self, earlier: Attempt) -> Bool {
  latest = @edits.last() else return false
  @edits == earlier.edits + [latest]
    and @differs_only_at(latest.bar, earlier)
    and latest.replaced == earlier.plan[latest.bar]
}

// It has one edit fewer, and that edit's bar has its old move again.
pub spec fn Attempt.is_taken_back_from(self, earlier: Attempt) -> Bool {
  latest = earlier.edits.last() else return false
  @edits + [latest] == earlier.edits
    and @differs_only_at(latest.bar, earlier)
    and @plan[latest.bar] == latest.replaced
}

// Its latest edit was made at the bar and loop that `other` is on.
spec fn Attempt.was_last_edited_at(self, other: Attempt) -> Bool {
  @edits.last() is some(latest)
    and latest.bar == other.bar
    and latest.loop_index == other.loop_index
}

// A key counts as an edit exactly when it changes the plan.
spec fn Attempt.remembers_change_from(self, earlier: Attempt) -> Bool {
  if @plan == earlier.plan { return @edits == earlier.edits }
  @is_edit_of(earlier) and @was_last_edited_at(earlier)
}

pub spec fn Attempt.is_blank(self) -> Bool {
  every move in @plan { move.hands is :rest and move.foot is none }
}

pub fn Attempt.new(take song: Song) -> Attempt {
  claim identical(result.song, old song) and result.is_blank()

  Attempt { plan: List.filled(song.bars.size, Move {}), song }
}

// Takes up a saved plan and best, if the player could have made them.
pub fn Attempt.resume(song: Song, saved: SavedSong) -> Attempt {
  claim if succeeds {
    result.saved() == saved
      and result.bar == 0
      and result.loop_index == 0
      and result.edits.is_empty()
  }

  if saved.title != song.title { fail Damage.other_songs }
  check_moves(song, saved.plan)
  if saved.best is some(best) {
    check_moves(song, best)
    if not perform(song, best).is_win() { fail Damage.losing_best }
  }

  Attempt { song, plan: saved.plan, best: saved.best }
}

fn check_moves(song: Song, plan: [Move]) {
  if plan.size != song.bars.size { fail Damage.other_songs }
  instruments = song.instruments()
  for move in plan {
    if move.hands is :pick_up(picked) and not instruments.has(picked) {
      fail Damage.impossible_move
    }

    if move.foot is some(press) and press.loop_index >= song.loop_count {
      fail Damage.impossible_move
    }
  }
}

pub fn Attempt.saved(self) -> SavedSong {
  SavedSong { title: @song.title, plan: @plan, best: @best }
}

// Whatever the player has done, the checks on a save accept it.
pub proof fn saved_song_resumes(attempt: Attempt) {
  claim Attempt.resume(attempt.song, attempt.saved()) succeeds
}

// Returns it with a blank plan and no edits, at the first bar and loop.
pub fn Attempt.cleared(self) -> Attempt {
  claim identical(result.song, @song) and result.is_blank() and result.best == @best
  claim result.edits.is_empty()

  Attempt { ..Attempt.new(@song), best: @best }
}

// Returns it with its best as the plan and no edits, at the first bar and loop.
pub fn Attempt.back_at_best(self) -> Attempt? {
  claim (result is none) == (@best is none)
  claim if result is some(back) {
    identical(back.song, @song)
      and back.plan == @best
      and back.best == @best
      and back.edits.is_empty()
  }

  Attempt { song: @song, plan: try @best, best: @best }
}

// This is worked out afresh each time, so stepping back and forth can't leave anything behind.
pub fn Attempt.performance(self) -> Performance {
  // This rules out a stale copy, or a performance of only part of the plan.
  claim result == perform(@song, @plan)

  perform(@song, @plan)
}

pub fn Attempt.is_covered(self) -> Bool { @best is not none }

// Stops at either end of the song.
pub fn Attempt.step_to(edit self, bar: Int) {
  claim @has_same_work(old self)
  claim if 0 <= bar < @plan.size { @bar == bar }

  @bar = bar.clamp(0, @plan.size - 1)
}

// Starts a run-through from the top. It ends at the first departure, or else at the last bar.
pub fn Attempt.start_run(edit self) {
  claim @has_same_work(old self) and @bar == 0 and @is_running

  (@bar, @is_running) = (0, true)
}

pub fn Attempt.stop_run(edit self) {
  claim @has_same_work(old self) and @bar == old @bar and not @is_running

  @is_running = false
}

pub fn Attempt.advance_run(edit self) {
  claim @has_same_work(old self)

  last = @performance().departure else (@plan.size - 1)
  if @bar < last { @bar += 1 }
  @is_running = @bar < last
}

pub fn Attempt.choose_next_loop(edit self) {
  claim @has_same_work(old self) and @bar == old @bar

  @loop_index = (@loop_index + 1) % @song.loop_count
}

// Plans this for her hands in the current bar, or a rest if it's what was planned.
pub fn Attempt.toggle_hands(edit self, hands: Hands) {
  require if hands is :pick_up(picked) { @song.instruments().has(picked) }
  claim @bar == old @bar and @plan[@bar].foot == (old @plan)[@bar].foot
  claim @plan[@bar].hands == if (old @plan)[@bar].hands == hands { :rest } else { hands }
  claim @has_counted_plan() and @remembers_change_from(old self)

  move = @plan[@bar]
  @set_move(Move { ..move, hands: if move.hands == hands { :rest } else { hands } })
}

// The same for a switch of the chosen loop. It replaces any other press in this bar.
pub fn Attempt.toggle_switch(edit self, switch: Switch) {
  claim @bar == old @bar and @plan[@bar].hands == (old @plan)[@bar].hands
  claim if (old @plan)[@bar].switch_on(old @loop_index) == switch {
    @plan[@bar].foot is none
  } else {
    @plan[@bar].switch_on(old @loop_index) == switch
  }

  claim @has_counted_plan() and @remembers_change_from(old self)

  press = Press { loop_index: @loop_index, switch }
  move = @plan[@bar]
  @set_move(Move { ..move, foot: if move.foot == press { none } else { press } })
}

pub fn Attempt.erase_bar(edit self) {
  claim @bar == old @bar and @plan[@bar].hands is :rest and @plan[@bar].foot is none
  claim @has_counted_plan() and @remembers_change_from(old self)

  @set_move(Move {})
}

// Reverses the latest edit, and returns to where it was made. A best that it earned stays.
pub fn Attempt.take_back(edit self) {
  claim if (old @edits).is_empty() {
    identical(self, old self)
  } else {
    @is_taken_back_from(old self) and (old self).was_last_edited_at(self)
  }

  claim @best == old @best

  latest = @edits.pop() else return
  (@bar, @loop_index) = (latest.bar, latest.loop_index)
  @plan[@bar] = latest.replaced
}

// Any number of edits, and then as many presses of z, leave the plan as it was. `made[count]` is
// the song after that many of the edits, and `left[count]` is the song with that many still to take
// back. Only plans and edits are compared, so the player may step anywhere in between.
pub proof fn edits_are_taken_back(made: [Attempt], left: [Attempt], total: Size) {
  require total < made.size and total < left.size
  require every count in 0..total { made[count + 1].is_edit_of(made[count]) }
  require left[total].has_same_work(made[total])
  require every count in 0..total { left[count].is_taken_back_from(left[count + 1]) }

  claim left[0].has_same_work(made[0])

  if total > 0 { edits_are_taken_back(made, left, total - 1) }
}

// Every edit goes through this.
fn Attempt.set_move(edit self, move: Move) {
  proved require is_possible(@song, move)

  replaced = replace(edit @plan[@bar], move)
  if move != replaced {
    @edits.push(Edit { bar: @bar, loop_index: @loop_index, replaced })
  }

  @keep_if_best()
}

// A tie keeps the older best.
fn Attempt.keep_if_best(edit self) {
  if @best is some(best) and presses(best) <= presses(@plan) { return }
  if @performance().is_win() { @best = @plan }
}
