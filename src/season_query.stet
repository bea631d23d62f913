// `?season_id=` chooses the season that a request is about. A mistyped one mustn't be taken for one
// that was left out, so it can't be empty, and it only gives a season once the whole query has been
// checked.
import error
import format
import url
import server/db { Tx }
import server/http
import ./dates
import ./seasons

pub type Unchecked { season_id: Int? = none }
pub Unchecked is http.Query { null_is_none = false }

pub type Checked { season_id: Int? }

const names_of<Q: http.Query>: List<Str> = format.names_of<Q, http.InQuery>()

// The names that one of a handler's inputs takes from the query, as its type declares them.
pub fn names_in<Q: http.Query>(_: Q) -> [Str] { names_of<Q> }

// Fails with 400 if the query has any name but `season_id` and the route's `other_names`, which
// come from `names_in`.
pub fn Unchecked.check_query(self, request: http.Request, other_names: [Str] = []) -> Checked {
  (_, query) = request.target().cut('?')
  for param in url.parse_query(query else "") {
    if not names_in(self).has(param.name) and not other_names.has(param.name) {
      fail error.with_field(error.bad_request("this route doesn't take it"), param.name)
    }
  }

  Checked { season_id: @season_id }
}

// Returns the id of the season that was asked for, if any. Fails with 404 if there's no such
// season.
pub fn Checked.find(self, edit tx: Tx) -> Int? {
  id = try @season_id
  seasons.check_exists(edit tx, id)
  id
}

// The same, but it finds today's season if none was asked for.
pub fn Checked.find_or_current(self, edit tx: Tx) -> Int {
  @find(edit tx) else seasons.id_on(edit tx, dates.today())
}
