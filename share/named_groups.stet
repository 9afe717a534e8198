// A refusal that names changed groups carries the revision that each had as it was made. The page
// can't ask for those afterward, since a group may have changed again by then.
import calls { CallError, RefusalBody }
import json

// They're values that the message has no place for, so they're sent and aren't shown.
pub fn with_revisions(take refusal: CallError, revisions: [(Text, Int)]) -> CallError {
  var result = refusal
  for (group_id, revision) in revisions { result = result.with_value(group_id, "{revision}") }
  result
}

// A page's CallError doesn't keep those values, so this reads them from the reply.
pub fn revisions_in(refusal: CallError) -> List<(Text, Int)> {
  if refusal.code != "changed_elsewhere" { return [] }
  body = json.decode<RefusalBody>(refusal.reply else return [])
  template = body.template else return []
  template.values.map(((group_id, revision)) => {
    (copy group_id, revision.to_int() else panic("such a refusal has no other values"))
  })
}
