// Inputs that several routes take.
import error
import unicode
import server/owned

pub type Name = Text
  where 1 <= it.char_count() <= 100 and unicode.trim(it) == it,
    "must have 1 to 100 characters, with no space at either end"

pub type Reason = Text
  where not unicode.trim(it).is_empty() and it.char_count() <= 2000,
    "must have 1 to 2000 characters, and not be blank"

// A list's `after` and `limit`, from the query string.
pub type Paging = owned.Wanted<100>

// These are far past any real mold, and keep a run's parts exact in any JSON reader.
const max_shots = 1_000_000_000
const max_cavities = 10_000

pub type Shots = Int where 1 <= it <= max_shots
pub type ShotCount = Int where 0 <= it <= max_shots
pub type Cavities = Int where 1 <= it <= max_cavities
pub type CavityCount = Int where 0 <= it <= max_cavities
pub type Parts = Int where 0 <= it <= max_shots * max_cavities

// When something happened. A caller who records it late says when, and otherwise it's now.
pub fn past_or_now(given: Moment?, now: Moment) -> Moment {
  claim fails == (given is some(time) and time > now)
  claim if succeeds { result == (given else now) }

  time = given else now
  if time > now {
    fail error.new(422, "{time} is in the future", code: "in_the_future")
  }

  time
}
