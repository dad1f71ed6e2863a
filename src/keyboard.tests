// What a terminal sends for each key that the tests press.

pub const enter = "\r"
pub const escape = "\x1b"
pub const tab = "\t"
pub const shift_tab = "\x1b[Z"
pub const backspace = "\x7f"
pub const delete = "\x1b[3~"
pub const f1 = "\x1bOP"

pub const up = "\x1b[A"
pub const down = "\x1b[B"
pub const right = "\x1b[C"
pub const left = "\x1b[D"
pub const home = "\x1b[H"
pub const end = "\x1b[F"
pub const page_up = "\x1b[5~"
pub const page_down = "\x1b[6~"

pub const shift_down = "\x1b[1;2B"
pub const shift_left = "\x1b[1;2D"
pub const ctrl_right = "\x1b[1;5C"
pub const ctrl_left = "\x1b[1;5D"
pub const ctrl_shift_right = "\x1b[1;6C"

pub const ctrl_c = "\x03"
pub const ctrl_f = "\x06"
pub const ctrl_g = "\x07"
pub const ctrl_h = "\x08"
pub const ctrl_k = "\x0b"
pub const ctrl_n = "\x0e"
pub const ctrl_p = "\x10"
pub const ctrl_q = "\x11"
pub const ctrl_r = "\x12"
pub const ctrl_t = "\x14"
pub const ctrl_w = "\x17"
pub const ctrl_y = "\x19"
pub const ctrl_z = "\x1a"

pub fn paste(text: Str) -> Text { "\x1b[200~{text}\x1b[201~" }
