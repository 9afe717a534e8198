// The mail that tells guardians that a diary has been opened. It has a link and nothing about any
// child, so a mail that's forwarded or read over a shoulder gives nothing away.
import error
import json { Json }
import smtp
import time { Date }
import zone
import server/backend { Staff, Tx, User }
import server/jobs
import server/mail
import ./access
import ./mail_settings
import ./mail_settings { Mailer }
import ./state { database, State }

data Notice { guardian_id: Text, date: Date }

Notice is Json { is_saved = true }

data Notices {}

Notices is jobs.Queue {
  name = "notices"
  Value = Notice
}

export query is_wanted(user: User, db: State) -> Bool { db.wants_notices.get(user.id) else true }

export mutation set_wanted(_: User, edit db: State, edit tx: Tx, wanted: Bool) {
  db.wants_notices.put(tx.user_id, wanted)
}

// A guardian gets one mail, however many of these children are theirs.
pub fn queue(staff: Staff, db: State, edit tx: Tx, date: Date, child_ids: [Text]) {
  for guardian_id in guardians_of(staff, db, child_ids) {
    Notices {}.add(edit tx, "families", Notice { guardian_id, date })
  }
}

fn guardians_of(staff: Staff, db: State, child_ids: [Text]) -> Set<Text> {
  claim if succeeds {
    every guardian_id: Text {
      result.has(guardian_id) == any child_id in child_ids {
        access.saved_child(db, child_id) is some(child) and child.guardian_ids.has(guardian_id)
      }
    }
  }

  linked = child_ids.map(id => access.child(db, staff, id).guardian_ids)
  prove every i, id in child_ids { access.saved_child(db, id)?.guardian_ids == linked[i] }
  everyone = linked.flatten()
  prove every i in 0..linked.size {
    every guardian_id in linked[i] { everyone.has(guardian_id) }
  }

  Set.of(everyone)
}

// Runs until the server stops. account_mail.stet logs what's wrong with the settings, if anything.
pub fn send_queued() {
  (mailer, site_url) = (mail_settings.mailer(), mail_settings.site_url()) catch _ { return }
  Notices {}.run_calls(database, :one_peer, job => send(mailer, site_url, job.value))
}

// A notice may have waited, so this looks again at whether it should go.
fn send(mailer: Mailer, site_url: Href, notice: Notice) {
  guardian = database.members().get(notice.guardian_id) else return
  is_due = access.has_open_diary(database.state(), notice.date, guardian.id)
    and (database.state().wants_notices.get(guardian.id) else true)
  if not is_due or guardian.disabled or guardian.invited { return }

  address = smtp.Address.parse_international(guardian.name)
    else fail jobs.give_up(error.other("bad address"))
  link: Href = "{site_url}/diaries"
  message = smtp.Mail {
    sender: smtp.Mailbox { name: "Ski Club Diaries", address: mailer.sender },
    to: [smtp.Mailbox { name: "", address }],
    subject: "Your diary for {zone.format("%A, %B %-d", notice.date.start_of_day())} is ready",
    text: "{link}\n\nOpen that link to read about the day. You can turn these emails off under Your account.\n",
  }

  with mail.Transport = mailer.relay { jobs.require_sent(mail.try_send("", message)) }
}
