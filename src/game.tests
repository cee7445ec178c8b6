import sim
import ./stage { Move, Press }
import ./testing/attempts { random_attempt, won_attempt }
import ./testing/fake_saves { FakeSaves }
import ./testing/solutions { solutions }

fn load(contents: [u8]) -> Game { Game.resume(progress.decode(contents)) }

fn game_with(covered: [Size]) -> Game {
  var game = Game.new()
  for index in covered { game.attempts[index] = won_attempt(index) }

  game
}

test "every plan and best comes back, at bar 1 and loop A" (_run: u16) {
  var game = game_with(List.filled_by(4, _ => Sim.below(songs.size)))
  game.attempts[Sim.below(songs.size)].erase_bar()
  index = Sim.below(songs.size)
  (game.attempts[index], game.is_song_open) = (random_attempt(index), true)

  loaded = load(game.progress().encode())
  expect loaded.attempts.map(each => each.plan) == game.attempts.map(each => each.plan)
  expect loaded.attempts.map(each => each.best) == game.attempts.map(each => each.best)
  expect loaded.attempts.all(each => each.bar == 0 and each.loop_index == 0)
  expect not loaded.is_song_open
}

test "it resumes at the first song that isn't covered, or at song 1 if all are" {
  expect Game.resume(game_with([0, 1, 3]).progress()).chosen == 2
  expect Game.resume(game_with(List.filled_by(12, index => index)).progress()).chosen == 0
}

test "a save is refused wherever it's cut" {
  whole = game_with([0, 11]).progress().encode()
  expect load([]) fails Damage.empty
  for size in 1..whole.size { expect load(whole[..size]) fails Damage.cut_short }
}

test "other files are refused" {
  expect load(each("hello", "\n", `{}`, "[]", "null", `{"name":"looper"}`)) fails Damage.not_a_save
  expect load([0xff, 0xfe]) fails Damage.not_a_save
}

test "a save with a song or a bar too few, too many or out of place is refused" {
  var saved = game_with([0]).progress()
  match each(0..6) {
    0 => saved.songs.truncate(11)
    1 => saved.songs.push(saved.songs[11])
    2 => saved.songs.swap(1, 2)
    3 => saved.songs[0].plan.truncate(7)
    4 => saved.songs[0].plan.push(Move {})
    else => saved.songs[0].best = some([])
  }

  expect Game.resume(saved) fails Damage.other_songs
}

test "a move that the keys couldn't make is refused, in a plan or in a best that would win" {
  var saved = game_with([0]).progress(), plan = copy solutions()[0]
  if each(true, false) {
    plan[2].hands = :pick_up(:drums)
  } else {
    plan[7].foot = Press { loop_index: each(1, 2), switch: :mute }
  }

  if each(true, false) { saved.songs[0].plan = plan } else { saved.songs[0].best = plan }
  expect Game.resume(saved) fails Damage.impossible_move
}

test "a riff that no instrument has is refused" {
  text = game_with([0]).progress().encode().utf8_lossy()
  expect load(text.replace(`"play":3`, each(`"play":0`, `"play":4`))) fails Damage.cut_short
}

test "a best that doesn't win is refused" {
  var saved = Game.new().progress(), plan = copy solutions()[11]
  plan[21].hands = :rest
  saved.songs[11].best = plan
  expect Game.resume(saved) fails Damage.losing_best
}

test "a save with a changed byte is refused, or else gives just what it now says" (byte: u8) {
  var contents = game_with([0]).progress().encode()
  contents[Sim.below(1000)] = byte
  loaded = load(contents) catch _ { return }
  expect loaded.progress() == progress.decode(contents)
}

test "a save that gets no answer counts as interrupted, until one works" with Saves = FakeSaves {} {
  var game = Game.new()
  Saves.save.answer_next(each(:canceled, :malformed, :not_saved(:interrupted)))
  game.save()
  expect game.save_trouble == :interrupted
  game.save()
  expect game.save_trouble is none
}
