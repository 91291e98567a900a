// Refusing a request whose fields are each valid, but don't make sense together.
import error

// A 400 that names the field at fault, as in "stacks[3].top_tier".
pub fn invalid(field: Str, take reason: error.Sentence) -> error.Error {
  error.with_field(error.bad_request(reason), field)
}
