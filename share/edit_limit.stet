// How often an order's quantity can be changed. Each edit saves the whole trail again.

pub const most_edits = 50

pub fn has_edits_left(edits: Int) -> Bool { edits < most_edits }
