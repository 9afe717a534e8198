// What a supervisor should look into before releasing a day. None of it stops the release.
import icons { Icon }
import locale
import ../../share/clock { clock_text }
import ../../src/days { ChildsDay, DaySheet }
import ../../src/moments { ListedMoment }
import ./sheets

// A child or a moment, and the group's account in which to put it right.
pub data Finding { text: Text, group_id: Text }

pub data Check { key title: Text, advice: Text, findings: List<Finding> }

pub fn warnings(sheet: DaySheet) -> List<Check> {
  checks_for(sheet).filter(check => not check.findings.is_empty())
}

// On a phone, the warnings can be several screens down.
pub view WarningsLink() {
  <a class="warnings-link" href="#warnings">
    <Icon name={icons.triangle_alert}/>"See the warnings"
  </a>
}

pub view Checks(sheet: DaySheet, failed: [Check]) {
  live unread = sheets.attendees(sheet).filter(child => not child.has_guardian)

  <div id="warnings" class="stack checks">
    if failed.is_empty() {
      <p class="alert success">
        "Every child has a personal mention, and nothing else needs a look."
      </p>
    }
    for check in failed {
      <div class="card check">
        <Icon name={icons.triangle_alert}/>
        <hgroup><h2>{check.title}</h2><p>{check.advice}</p></hgroup>
        <ul>
          for i, finding in check.findings key i {
            group = sheets.group_with_id(sheet, finding.group_id)
            <li class="bib-{group.color.name}">
              <a class="button small" href="/days/{sheet.date}/groups/{group.id}">
                <span class="dot"></span>"{finding.text} · {group.name}"
              </a>
            </li>
          }
        </ul>
      </div>
    }
    if not @unread.is_empty() {
      <p class="muted">"No guardian is linked yet to {sheets.full_names(@unread)}."</p>
    }
  </div>
}

fn checks_for(sheet: DaySheet) -> List<Check> {
  (children, roster) = (sheets.attendees(sheet), sheets.roster(sheet))
  never_left = children.filter(child => child.itinerary.stays.any(stay => stay.left is none))
  in_no_diary = sheet.moments.filter(moment => sheets.audience(sheet, moment).is_empty())
  [
    Check {
      title: "No personal mention yet",
      advice: "Nothing in these children's diaries is about them.",
      findings: sheets.without_mention(children).map(about_child),
    },
    Check {
      title: "Names that aren't tagged",
      advice: "Other families would read these in place of “a friend”.",
      findings: sheets.with_untagged_names(sheet)
        .map(moment => about_moment(moment, locale.list(roster.untagged_names(moment.pieces)))),
    },
    Check {
      title: "Not noted as leaving",
      advice: "Their diaries have the group's moments until the end of the day.",
      findings: never_left.map(about_child),
    },
    Check {
      title: "Moments in no diary",
      advice: if in_no_diary.any(moment => moment.writing.is_only_for_tagged) {
        "No child that they're for was in the group at that time."
      } else {
        "No child was in the group at that time."
      },
      findings: in_no_diary.map(moment => about_moment(moment, moment.writing.kind.label)),
    },
  ]
}

fn about_child(child: ChildsDay) -> Finding {
  last_stay = child.itinerary.stays.last() else panic("only children who came are checked")
  Finding { text: child.name.full_name(), group_id: last_stay.group_id }
}

fn about_moment(moment: ListedMoment, subject: Str) -> Finding {
  Finding { text: "{subject} at {clock_text(moment.writing.at)}", group_id: moment.group_id }
}
