// Types that several routes read from a request.
import time { Date }
import server/owned

pub type Name = Text
  where not it.is_blank() and it.char_count() <= 200, "must have 1 to 200 characters"

// Postgres has no year 0.
pub type Year = Int where 1 <= it <= 9999
pub type Day = Date where it.year >= 1, "must be in the year 1 or later"

// A list's `after` and `limit`, from the query string.
pub type Paging = owned.Wanted<200>
