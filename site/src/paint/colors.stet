// The sign painter's few pots.

pub const soot = "#1a1418"
pub const night = "#1b2f52"
pub const chalk = "#f3e7c9"
pub const stone = "#d3bf94"
pub const ochre = "#e8b03c"
pub const clay = "#c4602f"
pub const madder = "#a3322a"
pub const olive = "#5f7a44"
pub const umber = "#54351f"
pub const skin = "#dc9a66"
pub const water = "#55d6e0"
pub const foam = "#dcfbf7"
pub const bare_wood = "#a58a66"
