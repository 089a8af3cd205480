// Inputs that several routes read.
import error
import format
import url
import server/http
import server/owned
import ./gold { Weight }

pub type Name = Text
  where not it.is_blank() and it.char_count() <= 200, "must have 1 to 200 characters"

pub type Reason = Text
  where not it.is_blank() and it.char_count() <= 2000, "must have 1 to 2000 characters"

// The weight of some metal that changes hands.
pub type LotWeight = Weight where it > 0

// A list's `after` and `limit`, from the query string.
pub type Paging = owned.Wanted<100>

pub data NoFilter is http.Query {}

// Refuses a query that has a name which is in neither A nor B. The library would skip it, so a
// misspelled filter would find everything. A handler takes this ahead of its other inputs, so that
// the 400 names the misspelling, and not a field that's missing because of it.
pub type OnlyNamesOf<A, B = NoFilter> {}

const names_in<T: http.Query>: List<Str> = format.names_of<T, http.InQuery>()

pub OnlyNamesOf<A: http.Query, B: http.Query> is http.Input {
  source = :request
  fn read(request: http.Request, _name: Str) -> OnlyNamesOf<A, B> {
    (_, query) = request.target().cut('?')
    for param in url.parse_query(query else "") {
      if not names_in<A>.has(param.name) and not names_in<B>.has(param.name) {
        fail error.with_field(error.bad_request("isn't a name that this takes"), param.name)
      }
    }

    OnlyNamesOf {}
  }
}
