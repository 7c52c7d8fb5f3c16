// What a terminal sends for the keys that tests press. Enter is written "\r", and Tab "\t".

pub const up = "\x1b[A"
pub const down = "\x1b[B"
pub const right = "\x1b[C"
pub const left = "\x1b[D"
pub const end = "\x1b[F"
pub const page_down = "\x1b[6~"
pub const backspace = "\x7f"
pub const escape = "\x1b"
pub const ctrl_c = "\x03"
pub const ctrl_y = "\x19"
pub const pasted_y = "\x1b[200~y\x1b[201~"

// What q does depends on where she is. It quits from the form, and goes back from a page.
pub const quit = "q"
pub const back = "q"

// These answer a question. On the form, n goes to the next change.
pub const yes = "y"
pub const no = "n"

// Each of these starts and ends on the form.
pub const save_and_go_back = "s\r" + back
pub const restore = "r" + yes
pub const restore_all = "R" + yes
