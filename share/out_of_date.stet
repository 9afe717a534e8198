// The refusal of a release, or of a taking back, that the day has moved on from. The server makes
// it, and the page reads it.
import calls { CallError, RefusalBody }
import json

// `Seen.check_unchanged` gives this code too.
const code = "changed_elsewhere"

// It carries the present revision of each group that `news` names. The page can't ask for those
// afterward, since a group may have changed again by then.
pub fn refusal(news: Str, revisions: [(Text, Int)] = []) -> CallError {
  var result = calls.invalid("{news} Look it over, and try again.").with_code(code)

  // They're values that the message has no place for, so they're sent and aren't shown.
  for (group_id, revision) in revisions { result = result.with_value(group_id, "{revision}") }
  result
}

pub fn is_cause_of(error: CallError) -> Bool { error.code == code }

// A page's CallError doesn't keep those values, so this reads them from the reply.
pub fn revisions_in(error: CallError) -> List<(Text, Int)> {
  if not is_cause_of(error) { return [] }
  body = json.decode<RefusalBody>(error.reply else return [])
  template = body.template else return []
  template.values.map(((group_id, revision)) => {
    (copy group_id, revision.to_int() else panic("such a refusal has no other values"))
  })
}
