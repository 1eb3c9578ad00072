// What a terminal sends for the keys that have no character. Enter is "\r", and Tab is "\t".
pub const up = "\x1b[A"
pub const down = "\x1b[B"
pub const right = "\x1b[C"
pub const left = "\x1b[D"
pub const home = "\x1b[H"
pub const end = "\x1b[F"
pub const page_up = "\x1b[5~"
pub const page_down = "\x1b[6~"
pub const back_tab = "\x1b[Z"
pub const backspace = "\x7f"
pub const escape = "\x1b"
