// What a terminal sends for each key, for the scripts here and for the tests in src/.

pub const up = "\x1b[A"
pub const down = "\x1b[B"
pub const right = "\x1b[C"
pub const left = "\x1b[D"
pub const home = "\x1b[H"
pub const end = "\x1b[F"

pub const enter = "\r"
pub const escape = "\x1b"
pub const tab = "\t"
pub const backspace = "\x7f"
pub const delete = "\x1b[3~"

pub const ctrl_c = "\x03"
pub const ctrl_h = "\x08"
pub const ctrl_k = "\x0b"
pub const ctrl_n = "\x0e"
pub const ctrl_p = "\x10"
pub const ctrl_q = "\x11"
pub const ctrl_r = "\x12"
pub const ctrl_t = "\x14"
pub const ctrl_y = "\x19"
pub const ctrl_z = "\x1a"

pub fn pasted(text: Str) -> Text { "\x1b[200~{text}\x1b[201~" }
