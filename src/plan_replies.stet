// The replies that a save and a cancellation share.
import json { Json }
import server/http { Response }
import ./report { Report }
import ./tags
import ./voyage { Voyage }

// What the caller gets back for a plan that's stored. It's slow to make for a large plan, so make
// it before the change.
pub type Receipt { report_json: Text, tag: Text }

pub fn Receipt.of(voyage: Voyage, findings: Report) -> Receipt {
  Receipt { report_json: json.encode(findings), tag: tags.of_voyage(voyage) }
}

pub fn Receipt.reply(take self, status: u16) -> Response {
  require status is 200 | 201
  claim result.status == status

  Receipt { report_json, tag } = take self
  http.json(status, report_json).header("etag", tag)
}

data Refusal is Json { error: Text, message: Text, report: Report }

pub fn not_acceptable(take findings: Report) -> Response {
  claim result.status == 422

  message = "Every container needs a slot of its own, with full support on every leg."
  http.json(422, json.encode(Refusal { error: "not_acceptable", message, report: findings }))
}
