// The forms that note children joining and leaving a group.
import text_search
import widgets/combobox
import widgets/dialog
import ../../share/clock { ClockTime, clock_text }
import ../../share/itinerary { Answer }
import ../../src/attendance { Arrival, Question }
import ../../src/days { ChildsDay, DaySheet }
import ../../src/groups { ListedGroup }
import ./layout { DialogButtons }
import ./offered_time { DialogTimeField }
import ./sheets

pub view ArrivalsDialog(sheet: DaySheet, group: ListedGroup, on.close) {
  var at = offered_time.for_arrivals(sheet.date)
  var chosen_ids = List<Text>()
  var answered = Map<Text, Question>()  // by child

  // This doesn't follow the sheet. If another instructor notes one of these children meanwhile,
  // the server then refuses, where it would otherwise move the child unnoticed.
  var shown = copy sheet
  live outside = @shown.children.filter(
    child => not child.has_left and child.itinerary.group_at(@at) != group.id
  )
  live listed =
    @outside.filter(child => child.usual_group_id == group.id or @chosen_ids.has(child.id))
  live chosen = @outside.filter(child => @chosen_ids.has(child.id))

  fn save(time: ClockTime) {
    arrivals = @chosen.map(child => Arrival {
      child_id: child.id,
      from_group_id: child.itinerary.group_at(time),
      question: question_for(child, group.id, time, @answered),
    })

    await Server.attendance.join(sheet.date, group.id, time, arrivals) catch refusal {
      // The page's own sheet may not have the change yet.
      if refusal.kind is :invalid { @shown = await Server.days.sheet(sheet.date) }
      fail refusal
    }

    await on.close()
  }

  <dialog.Dialog aria-label="Children join" on.close={on.close()}>
    <form on.submit={await save(@at)}>
      <h2>"Who joins {group.name}?"</h2>
      <DialogTimeField date={sheet.date} at={edit @at} has_ticks={not @chosen_ids.is_empty()}/>
      <Checklist
        sheet={@shown}
        children={@listed}
        at={@at}
        group_id={group.id}
        chosen_ids={edit @chosen_ids}
      />
      <OtherChild
        children={@outside.filter(child => not @listed.has(child))}
        on.pick={@chosen_ids.push(value)}
      />
      for child in @chosen {
        if question_for(child, group.id, @at, @answered) is some(question) {
          <LeavingQuestion
            sheet={@shown}
            group={group}
            child={child}
            question={question}
            on.answer={@answered[child.id] = Question { ..question, answer: value }}
          />
        }
      }
      <DialogButtons accept="Save" on.cancel={on.close()}/>
    </form>
  </dialog.Dialog>
}

// An answer only counts for the leaving that it was given about.
fn question_for(
  child: ChildsDay,
  group_id: Str,
  at: ClockTime,
  answered: Map<Text, Question>,
) -> Question? {
  leaving = try child.itinerary.leaving_in_doubt(group_id, at)
  if answered.get(child.id) is some(given) and given.leaving == leaving { return given }
  Question { leaving }
}

view LeavingQuestion(
  sheet: DaySheet,
  group: ListedGroup,
  child: ChildsDay,
  question: Question,
  on.answer: Answer,
) {
  live noted_by = sheets.group_with_id(sheet, question.leaving.group_id).name
  live left = clock_text(question.leaving.at)

  <fieldset class="choices question">
    <legend>
      "{@noted_by} noted that {child.name.full_name()} left at {@left}. Did they leave {group.name} then, or stay on?"
    </legend>
    for answer in Answer.all {
      <label>
        <input
          type="radio"
          name="answer-{child.id}"
          value={answer.name}
          checked={question.answer == answer}
          on.change={on.answer(answer)}
        />
        {if answer is :left_then { "Left at {@left}" } else { "Stayed on" }}
      </label>
    }
  </fieldset>
}

pub view DeparturesDialog(sheet: DaySheet, group: ListedGroup, on.close) {
  var at = offered_time.for_departures(sheet.date)
  var chosen_ids = List<Text>()
  live present = sheets.children_at(sheet, group.id, @at)
  live leaving_ids = @present.map(child => copy child.id).filter(id => @chosen_ids.has(id))

  <dialog.Dialog aria-label="Children leave" on.close={on.close()}>
    <form
      on.submit={
        await Server.attendance.leave(sheet.date, group.id, @at, @leaving_ids)
        on.close()
      }
    >
      <h2>"Who leaves {group.name}?"</h2>
      <DialogTimeField date={sheet.date} at={edit @at} has_ticks={not @chosen_ids.is_empty()}/>
      if @present.is_empty() {
        <p class="muted">"Nobody is in {group.name} at {clock_text(@at)}."</p>
      }
      <Checklist
        sheet={sheet}
        children={@present}
        at={@at}
        group_id={group.id}
        chosen_ids={edit @chosen_ids}
      />
      <p class="muted">
        "A child who switches groups leaves this one as soon as they join the other."
      </p>
      <DialogButtons accept="Save" on.cancel={on.close()}/>
    </form>
  </dialog.Dialog>
}

view Checklist(
  sheet: DaySheet,
  children: [ChildsDay],
  at: ClockTime,
  group_id: Str,
  edit chosen_ids: List<Text>,
) {
  fn choose(id: Str, is_chosen: Bool) {
    @chosen_ids.retain(other => other != id)
    if is_chosen { @chosen_ids.push(id) }
  }

  <div class="checklist">
    for child in children {
      <label>
        <input
          type="checkbox"
          aria-label={child.name.full_name()}
          checked={@chosen_ids.has(child.id)}
          on.change={choose(child.id, checked)}
        />
        <span>{child.name.full_name()}</span>
        if child.itinerary.group_at(at) is some(other_id) and other_id != group_id {
          <span class="badge warning">
            "Switches from {sheets.group_with_id(sheet, other_id).name}"
          </span>
        }
      </label>
    }
    // Taking a child from another group is always a choice of its own.
    unclaimed = children.filter(child => (child.itinerary.group_at(at) else group_id) == group_id)
    if unclaimed.size > 1 {
      <button
        type="button"
        class="link"
        on.click={for child in unclaimed { choose(child.id, true) }}
      >
        "Select all"
      </button>
    }
  </div>
}

view OtherChild(children: [ChildsDay], on.pick: Text) {
  var search = ""
  live matches = children
    .map(child => copy child.name)
    .filter(name => text_search.contains(name.full_name(), @search))

  <combobox.Combobox
    aria-label="Another child"
    placeholder="Find another child…"
    mode={:auto_highlight}
    text={@search}
    options={@matches[..min(@matches.size, 50)]}
    on.input={@search = value}
    on.pick={
      @search = ""
      on.pick(value.id)
    }
  >
    view row(name) { "{name.full_name()}" }
  </combobox.Combobox>
}
