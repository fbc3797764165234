// The game's colors. None of them is the only sign of anything, so it can be played without them.
// A terminal with 16 colors shows the nearest of its own, so one that's drawn on another has to
// differ there too.
import extra/tui { Color }

pub const gold = Color.numbered(220)
pub const cream = Color.numbered(230)
pub const green = Color.numbered(114)
pub const alarm = Color.numbered(203)
pub const chalk = Color.numbered(87)
pub const old_chalk = Color.numbered(73)
pub const ink = Color.numbered(16)
pub const faint = Color.numbered(250)
pub const cursor = Color.numbered(26)
pub const sawdust = Color.numbered(94)
pub const light_sawdust = Color.numbered(137)
pub const light_ground = Color.numbered(236)
pub const dark_ground = Color.numbered(234)
pub const scarlet = Color.numbered(160)
pub const pennant = Color.numbered(39)
pub const grass = Color.numbered(28)
