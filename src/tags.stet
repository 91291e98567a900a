// A plan's ETag, and the If-Match header that a write is held to.
import codec
import json
import sha256
import server/http { Request }
import ./voyage { Voyage }
import ./voyage_form { VoyageForm }

// A tag is a hash of the layout as it's shown, in quotes. It isn't stored, so no route can leave it
// out of date.
pub fn of_voyage(voyage: Voyage) -> Text { of_json(json.encode(VoyageForm.of(voyage))) }

pub fn of_json(layout: Str) -> Text { "\"{codec.hex(sha256.sha256(layout))}\"" }

pub type IfMatch = absent | any_plan | one_of(List<Text>)

// `Request.check_preconditions` would also act on the other If- headers, which this service
// ignores.
pub fn read_if_match(request: Request) -> IfMatch {
  header = (request.header_bytes("if-match") else return :absent).utf8_lossy()
  if header == "*" { :any_plan } else { :one_of(header.split(',').map(tag => copy tag.trim())) }
}

// `stored` is none if there's no such plan.
pub fn IfMatch.allows(self, stored: Voyage?) -> Bool {
  match self {
    :absent => true
    :any_plan => stored is not none
    :one_of(sent) => stored is some(voyage) and sent.has(of_voyage(voyage))
  }
}
