// What the routes share in reading a request.
import error

// The `limit` of a list.
pub type PageSize = Int where 1 <= it <= 200

// A 400 that says which field is at fault.
pub fn refusal(field: Str, reason: error.Sentence) -> error.Error {
  error.with_field(error.bad_request(reason), field)
}
