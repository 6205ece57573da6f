// The lessons that the page's tests use most.

pub const birds = "Birds by ear"
pub const moon = "Why the Moon changes shape"
pub const paddock = "Fencing a paddock"
pub const storm = "How a storm builds"
pub const torch = "Build a torch"
pub const tracks = "Who left these tracks?"
pub const water = "Where bore water comes from"
