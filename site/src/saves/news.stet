// Tells the page when what it has read from the saves may be out of date.

// This goes up whenever a record may have been changed, other than by this tab's move or hint.
pub var count = 0

pub fn announce() { @count += 1 }
