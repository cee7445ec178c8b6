// Times the keys as they're pressed, so that a slow save doesn't change what they do.
//
// term_ui times a key when the view gets to it, which is after any saves that are ahead of it. Two
// things depend on that time: whether an Esc begins a key with Alt, and how far a run has got. So a
// key takes this way to the view, which main.run_view sets up:
//
// 1. `listen` reads it from the terminal, in a task that no save holds up. It settles what key it
//    is, and notes the time.
// 2. It waits in the `Backlog` until the view has dealt with the keys before it.
// 3. term_ui reads it from `BacklogInput`, which stands in for the terminal.
// 4. The view deals with it, and can ask `time_since_key` how late that is.
import screen_io { ScreenIo }
import tasks
import extra/tui { Event }

// A key or a paste, with the bytes that term_ui will read it from.
pub data TimedKey { event: Event, bytes: List<u8>, time: MonotonicTime }

pub type KeyQueue {
  waiting: Deque<TimedKey> = Deque(),
  is_closed: Bool = false,
  // When the view's current key was pressed. That's the last one that it was given.
  pressed_at: MonotonicTime? = none,
}

// The keys that have been pressed, and that the view hasn't got to.
pub shared port Backlog = KeyQueue { add, close, clear, next, size, peek, current_key_time }

// This one stays empty. It's for a ui.Session, whose keys go straight to the view.
default Backlog = KeyQueue.new()

const arrived = tasks.Notify.new()

pub fn KeyQueue.new() -> KeyQueue { KeyQueue {} }
pub fn KeyQueue.add(edit self, take key: TimedKey) { @waiting.push_back(key) }
pub fn KeyQueue.close(edit self) { @is_closed = true }
pub fn KeyQueue.clear(edit self) { @waiting = Deque() }
pub fn KeyQueue.size(self) -> Size { @waiting.size }
pub fn KeyQueue.peek(self, index: Size) -> TimedKey? { @waiting.get(index) }
pub fn KeyQueue.current_key_time(self) -> MonotonicTime? { @pressed_at }

pub fn KeyQueue.next(edit self) -> ScreenIo.read? {
  key = @waiting.pop_front() else return if @is_closed { :closed } else { none }
  @pressed_at = key.time
  :bytes(key.bytes)
}

// Reads the terminal until this task is canceled. Run it beside the view.
pub fn listen(max_paste_bytes: Size) {
  var parser = tui.InputParser.new(max_paste_bytes)
  loop {
    match tasks.limit_waits(parser.next_timeout() else forever, () => ScreenIo.read(4096)) {
      :bytes(bytes) => parser.push(bytes)
      :timed_out => parser.flush()
      :closed | :canceled | :malformed => break
    }

    while parser.next() is some(event) {
      bytes = spell(event, parser.last_bytes()) else continue
      Backlog.add(TimedKey { event, bytes, time: Clock.monotonic() })
      arrived.wake_all()
    }
  }

  // The view still has to get through the keys that came before the end.
  Backlog.close()
  arrived.wake_all()
  _ = tasks.sleep(forever)
}

// Returns bytes that mean this key or paste, however soon the next one follows. Esc and a key such
// as Alt-[ are sent as the start of other keys, so they're spelled in kitty's keyboard protocol.
fn spell(event: Event, sent: [u8]) -> List<u8>? {
  match event {
    :key(:escape, :plain) => concat(["\x1b[27u"])
    :key(:escape, :alt) => concat(["\x1b[27;3u"])
    :key(:char(symbol), :alt) => concat(["\x1b[{Int(symbol)};3u"])
    :key(:char('j'), :ctrl) => none  // With leaves_type_ahead, term_ui would take this for Enter.
    :key(..) => copy sent
    :paste(text) => concat(["\x1b[200~{text}\x1b[201~"])
    else => none  // The game has no use for these, and they include keys that were cut short.
  }
}

// Gives term_ui what `listen` has read. It needs the option leaves_type_ahead, with which term_ui
// deals with each key before it asks for the next.
pub data BacklogInput {}

pub BacklogInput is ScreenIo {
  forward size, palette, is_full_screen, hold, release, draw, write, wait_for_resize

  // term_ui asks for one byte so as not to read past a key. It gets the whole key, or it would draw
  // a frame for each byte.
  fn read(self, _max_bytes: Size) -> ScreenIo.read {
    if arrived.wait_for_item(() => Backlog.next()) is :ok(input) { input } else { :canceled }
  }

  // What was typed after Ctrl-Z was meant for the shell.
  fn suspend(self) -> ScreenIo.suspend {
    Backlog.clear()
    ScreenIo.suspend()
  }
}

// Returns the time from the press of the view's current key to that of the first waiting key that
// `until` accepts, or to now if there's none. A key that didn't come by the Backlog is never late.
pub fn time_since_key(until: fn(Event) -> Bool) -> Duration {
  pressed = Backlog.current_key_time() else return 0s
  for index in 0..Backlog.size() {
    if Backlog.peek(index) is some(key) and until(key.event) { return key.time - pressed }
  }

  Clock.monotonic() - pressed
}
