// Reading a request: how large it may be, a name in its path, and fields that don't make sense
// together.
import error
import server/http
import ./ship { Name }

// These leave room for the largest voyage, whose report may name each container at every port.
pub const whole_voyage = http.Options { max_body: 20 << 20, cpu: 30s, memory: 512 << 20 }

// A ship's name or a plan's. It may have slashes, as "M/S Ada" does, so its route says `:name*`.
pub type PathName = http.WithSlashes where is_path_name(it.text)

// The router refuses a plan's path if a name has a slash at an end, or two in a row. A ship with
// such a name could be stored, but could never have a plan.
fn is_path_name(text: Str) -> Bool {
  Name.of(text) is not none and text.split('/').all(part => not part.is_empty())
}

// A 400 that names the field at fault, as in "stacks[3].top_tier".
pub fn invalid(field: Str, take reason: error.Sentence) -> error.Error {
  error.with_field(error.bad_request(reason), field)
}
