// What the tests type, and how they read what comes back.

pub const up = "\x1b[A"
pub const down = "\x1b[B"
pub const right = "\x1b[C"
pub const left = "\x1b[D"
pub const end = "\x1b[F"
pub const escape = "\x1b"
pub const backspace = "\x7f"
pub const ctrl_c = "\x03"
pub const ctrl_z = "\x1a"

// Begins the day, skips to dusk, opens her page and goes on to the next morning.
pub const whole_day = "\r\r\r\r"

// From a new game, these leave the chalk in the kitchen on two days, and nothing on the third.
pub const three_days: Text = " {whole_day}{down}{down} {whole_day}{whole_day}"

// Drops the borders and the line breaks, so that a line which wraps reads as one.
pub fn unwrapped(screen: Str) -> Text { screen.replace("│", " ").words().list().join(" ") }
