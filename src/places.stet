// Limits how many connections each name may have signed in.

pub type Limit = Int where it >= 1
