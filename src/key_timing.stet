// Times the keys as they're pressed, so that a slow save doesn't change what they do.
//
// term_ui times a key when the view gets to it, which is after any saves that are ahead of it. Two
// things depend on that time: whether an Esc begins a key with Alt, and how far a run has got.
import screen_io { ScreenIo }
import tasks
import extra/tui { Event }

pub port KeyTimes {
  // How long a run that began at the view's latest key has lasted, by now or until a key stopped
  // it.
  head_start() -> Duration
}

// This is for a ui.Session, whose keys are never late.
pub data OnTime {}

pub OnTime is KeyTimes {
  fn head_start(self) -> Duration { 0s }
}

default KeyTimes = OnTime {}

pub fn stops_run(event: Event) -> Bool {
  if event is :key(_, mods) { not mods.has_ctrl } else { event is :paste(_) }
}

pub data Typed { event: Event, bytes: List<u8>, time: MonotonicTime }

// The keys that the view hasn't got to.
pub type Backlog {
  waiting: Deque<Typed> = Deque(),
  is_closed: Bool = false,
  latest_time: MonotonicTime = MonotonicTime.distant_past(),  // of the key that it got to last
}

pub shared port Keys = Backlog { add, close, clear, next, head_start }

const arrived = tasks.Notify.new()

pub fn Backlog.new() -> Backlog { Backlog {} }
pub fn Backlog.add(edit self, take typed: Typed) { @waiting.push_back(typed) }
pub fn Backlog.close(edit self) { @is_closed = true }
pub fn Backlog.clear(edit self) { @waiting = Deque() }

pub fn Backlog.next(edit self) -> ScreenIo.read? {
  typed = @waiting.pop_front() else return if @is_closed { :closed } else { none }
  @latest_time = typed.time
  :bytes(typed.bytes)
}

pub fn Backlog.head_start(self, now: MonotonicTime) -> Duration {
  for typed in @waiting {
    if stops_run(typed.event) { return typed.time - @latest_time }
  }

  now - @latest_time
}

// Reads the terminal until this task is canceled. Run it beside the view.
pub fn listen(max_paste_bytes: Size) {
  var parser = tui.InputParser.new(max_paste_bytes)
  loop {
    match tasks.limit_waits(parser.next_timeout() else forever, () => ScreenIo.read(4096)) {
      :bytes(bytes) => parser.push(bytes)
      :timed_out => parser.flush()
      :closed | :canceled | :malformed => break
    }

    while parser.next() is some(event) {
      bytes = spell(event, parser.last_bytes()) else continue
      Keys.add(Typed { event, bytes, time: Clock.monotonic() })
      arrived.wake_all()
    }
  }

  // The view still has to get through the keys that came before the end.
  Keys.close()
  arrived.wake_all()
  _ = tasks.sleep(forever)
}

// Returns bytes that mean this key or paste, however soon the next one follows. Esc and a key such
// as Alt-[ are sent as the start of other keys, so they're spelled in kitty's keyboard protocol.
fn spell(event: Event, sent: [u8]) -> List<u8>? {
  match event {
    :key(:escape, :plain) => concat(["\x1b[27u"])
    :key(:escape, :alt) => concat(["\x1b[27;3u"])
    :key(:char(symbol), :alt) => concat(["\x1b[{Int(symbol)};3u"])
    :key(:char('j'), :ctrl) => none  // With leaves_type_ahead, term_ui would take this for Enter.
    :key(..) => copy sent
    :paste(text) => concat(["\x1b[200~{text}\x1b[201~"])
    else => none  // The game has no use for these, and they include keys that were cut short.
  }
}

// Gives term_ui what `listen` has read. It needs the option leaves_type_ahead, with which term_ui
// deals with each key before it asks for the next.
pub data FromBacklog {}

pub FromBacklog is ScreenIo {
  forward size, palette, is_full_screen, hold, release, draw, write, wait_for_resize

  // term_ui asks for one byte so as not to read past a key. It gets the whole key, or it would draw
  // a frame for each byte.
  fn read(self, _max_bytes: Size) -> ScreenIo.read {
    if arrived.wait_for_item(() => Keys.next()) is :ok(input) { input } else { :canceled }
  }

  // What was typed after Ctrl-Z was meant for the shell.
  fn suspend(self) -> ScreenIo.suspend {
    Keys.clear()
    ScreenIo.suspend()
  }
}

pub FromBacklog is KeyTimes {
  fn head_start(self) -> Duration { Keys.head_start(Clock.monotonic()) }
}
