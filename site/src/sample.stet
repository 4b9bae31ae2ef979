// The log of a made-up notes app, for trying the page.

pub const version = "1.4.2"
pub const log: Str = embed "sample.log"
const later_commits: Str = embed "sample_later.log"

// The same log, as it would be pasted a week later.
pub const longer_log: Text = later_commits + log
