// Inputs that several routes read.
import server/owned
import ./gold { Weight }

pub type Name = Text
  where not it.is_blank() and it.char_count() <= 200, "must have 1 to 200 characters"

pub type Reason = Text
  where not it.is_blank() and it.char_count() <= 2000, "must have 1 to 2000 characters"

// The weight of some metal that changes hands.
pub type LotWeight = Weight where it > 0

// A list's `after` and `limit`, from the query string.
pub type Paging = owned.Wanted<100>
