// Data that earlier versions of the server saved, oldest first.

// The last version without terms saved this. It has a window that was announced with no notice, and
// an outage that outlasted it.
pub const before_terms: [u8] = embed "../testdata/before_terms.state"

// The last version that couldn't move a window saved this. It has api, shop with a notice of 100,
// and a window from 100 to 200 seconds into April that was announced months before.
pub const before_moves: [u8] = embed "../testdata/before_moves.state"

// The last version that didn't show `added`, and kept a product's revisions together, saved this.
// It has a window from 100 to 200 seconds into April, whose end was moved to 500, 400 and 450, a
// second apart. shop needed api from 08:48:24, both from the next second, and db from the one
// after.
pub const before_added: [u8] = embed "../testdata/before_added.state"

// The first version that gave a revision its own row saved this, on top of before_added. It revised
// shop and added blog at 10:02:08, revised blog a second later, and took a check at 10:02:11.
pub const before_catalog: [u8] = embed "../testdata/before_catalog.state"
