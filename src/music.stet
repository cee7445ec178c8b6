// What can be played in a bar, and what can be heard.

pub table Instrument | title: Str | letter: Char {
  drums              | "Drums"    | 'd'
  bass               | "Bass"     | 'b'
  guitar             | "Guitar"   | 'g'
  keys               | "Keys"     | 'k'
  sax                | "Sax"      | 's'
}

// A riff is a phrase that lasts one bar. Each instrument has its own.
pub type Riff = Int where 1 <= it <= 3

pub data Part { instrument: Instrument, riff: Riff }

pub Part is Shown {
  fn text(self) -> Text { "{@instrument.title} {@riff}" }
}

// All that's heard in one bar. A part that's played and looped at once sounds as one.
pub type Sound = Set<Part>
