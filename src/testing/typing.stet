// Keys as text, for tests. This isn't a .tests file, so that the script in test/ can use it too.

pub const left = "\x1b[D"
pub const right = "\x1b[C"
pub const up = "\x1b[A"
pub const down = "\x1b[B"
pub const home = "\x1b[H"
pub const end = "\x1b[F"
pub const page_up = "\x1b[5~"
pub const page_down = "\x1b[6~"

// Returns what a terminal sends for these keys, in which a comma stands for the right arrow.
pub fn typed(keys: Str) -> Text { keys.replace(",", right) }

// This wins Soundcheck, the first song, at par. It's the example in README.md.
pub const win = "r1,2,rs,,1,1,2,3"

// This stops in the last bar, where 3 would win.
pub const almost_win = "{win.trim_suffix("3")}"
