// The bytes that a terminal sends for each key that the tests press.
pub const ctrl_c = "\x03"
pub const ctrl_e = "\x05"
pub const ctrl_q = "\x11"
pub const ctrl_r = "\x12"
pub const ctrl_s = "\x13"
pub const ctrl_x = "\x18"
pub const ctrl_z = "\x1a"
pub const alt_z = "\x1bz"
pub const f1 = "\x1bOP"

pub const tab = "\t"
pub const enter = "\r"
pub const escape = "\x1b"
pub const backspace = "\x7f"
pub const up = "\x1b[A"
pub const down = "\x1b[B"
pub const end = "\x1b[F"
pub const page_down = "\x1b[6~"

pub fn pasted(text: Str) -> Text { "\x1b[200~{text}\x1b[201~" }

// The top left cell is at column 1 and row 1.
pub fn click(column: Int, row: Int) -> Text { "\x1b[<0;{column};{row}M" }
