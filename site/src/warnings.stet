// What a supervisor should look into before releasing a day. None of it stops the release.
import icons { Icon }
import locale
import ../../share/clock { clock_text }
import ../../src/days { ChildsDay, DaySheet }
import ../../src/moments { ListedMoment }
import ./sheets

// A child or a moment, and the group's account in which to put it right.
pub data Finding { text: Text, group_id: Text }

pub data Warning { key title: Text, advice: Text, findings: List<Finding> }

pub fn for_day(sheet: DaySheet) -> List<Warning> {
  possible_warnings(sheet).filter(warning => not warning.findings.is_empty())
}

// On a phone, the warnings can be several screens down.
pub view WarningsLink() {
  <a class="warnings-link" href="#warnings">
    <Icon name={icons.triangle_alert}/>"See the warnings"
  </a>
}

pub view WarningList(sheet: DaySheet, warnings: [Warning]) {
  live unread = sheets.attendees(sheet).filter(child => not child.has_guardian)

  <div id="warnings" class="stack warnings">
    if warnings.is_empty() {
      <p class="alert success">
        "Every child has a personal mention, and nothing else needs a look."
      </p>
    }
    for warning in warnings {
      <div class="card warning-card">
        <Icon name={icons.triangle_alert}/>
        <hgroup><h2>{warning.title}</h2><p>{warning.advice}</p></hgroup>
        <ul>
          for i, finding in warning.findings key i {
            group = sheets.group_with_id(sheet, finding.group_id)
            <li class="bib-{group.color.name}">
              <a class="button small" href="/days/{sheet.date}/groups/{group.id}">
                <span class="dot"></span>"{finding.text} · {group.name}"
              </a>
            </li>
          }
        </ul>
      </div>
    }
    if not @unread.is_empty() {
      <p class="muted">"No guardian is linked yet to {sheets.full_names(@unread)}."</p>
    }
  </div>
}

fn possible_warnings(sheet: DaySheet) -> List<Warning> {
  (children, finder) = (sheets.attendees(sheet), sheets.name_finder(sheet))
  never_left = children.filter(child => child.itinerary.stays.any(stay => stay.left is none))
  in_no_diary = sheet.moments.filter(moment => sheets.audience(sheet, moment).is_empty())
  [
    Warning {
      title: "No personal mention yet",
      advice: "Nothing in these children's diaries is about them.",
      findings: sheets.without_mention(children).map(about_child),
    },
    Warning {
      title: "Names that aren't tagged",
      advice: "Other families would read these in place of “a friend”.",
      findings: sheets.with_untagged_names(sheet)
        .map(moment => about_moment(moment, locale.list(finder.untagged_in(moment.pieces)))),
    },
    Warning {
      title: "Not noted as leaving",
      advice: "Their diaries have the group's moments until the end of the day.",
      findings: never_left.map(about_child),
    },
    Warning {
      title: "Moments in no diary",
      advice: if in_no_diary.any(moment => moment.writing.is_only_for_tagged) {
        "No child that they're for was in the group at that time."
      } else {
        "No child was in the group at that time."
      },
      findings: in_no_diary.map(moment => about_moment(moment, moment.writing.kind.label)),
    },
  ]
}

fn about_child(child: ChildsDay) -> Finding {
  last_stay = child.itinerary.stays.last() else panic("only children who came are warned of")
  Finding { text: child.name.full_name(), group_id: last_stay.group_id }
}

fn about_moment(moment: ListedMoment, subject: Str) -> Finding {
  Finding { text: "{subject} at {clock_text(moment.writing.at)}", group_id: moment.group_id }
}
