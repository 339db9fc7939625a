// How a request is refused for one part of what it sent.
import error

// A 400 whose `field` is a task's key, or a path such as `picks[2]`.
pub fn bad_field(field: Str, reason: error.Sentence, code: error.Sentence) -> error.Error {
  error.with_field(error.bad_request(reason, code), field)
}
