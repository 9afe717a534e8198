// The lists of a family's diaries.
import icons { Icon }
import locale
import time { Date }
import ../../src/diaries { Cover, Shelf }
import ../../src/groups { ListedGroup }
import ./diary_screen { EntryText }
import ./layout { Shell }

// A guardian starts here. So can one of the staff who has children in the club.
view FamilyScreen() at "/diaries" in Shell {
  live shelves = await Server.diaries.mine()

  <title>"Your diaries"</title>
  <header class="hero">
    <hgroup>
      <h1>"Days on the snow"</h1>
      <p>"Each diary appears here once the club has released it."</p>
    </hgroup>
  </header>
  if @shelves.is_empty() {
    <p class="empty">
      "No child is linked to your account yet. Ask the club's supervisor to add you as a guardian."
    </p>
  }
  for shelf in @shelves {
    <div class="stack shelf">
      <div class="row">
        <h2>{shelf.first_name}</h2>
        if shelf.older is not none {
          <a class="end" href="/diaries/{shelf.child_id}">"All of {shelf.first_name}'s days"</a>
        }
      </div>
      <Covers shelf={shelf}/>
    </div>
  }
}

view ShelfScreen(child_id: Text, before: Date? = none) at "/diaries/{child_id}" in Shell {
  live shelf = await Server.diaries.shelf(child_id, before)

  <title>"{@shelf.first_name}'s diaries"</title>
  <header class="hero"><h1>"{@shelf.first_name}'s diaries"</h1></header>
  <Covers shelf={@shelf}/>
  <nav class="row" aria-label="Pages">
    if before is not none { <a href="/diaries/{child_id}">"Newest days"</a> }
    if @shelf.older is some(older) {
      <a class="end" href="/diaries/{child_id}?before={older}">"Older days"</a>
    }
  </nav>
}

view Covers(shelf: Shelf) {
  if shelf.covers.is_empty() {
    <p class="empty">"{shelf.first_name} has no diaries yet."</p>
  }
  <ul class="tiles">
    for cover in shelf.covers { <CoverCard shelf={shelf} cover={cover}/> }
  </ul>
}

view CoverCard(shelf: Shelf, cover: Cover) {
  <li class="card tile">
    <hgroup>
      <h3><a href="/diaries/{shelf.child_id}/{cover.date}">{locale.date(cover.date, :full)}</a></h3>
      <p class="row">
        for group in cover.groups { <GroupName group={group}/> }
      </p>
    </hgroup>
    if cover.highlight is some(entry) {
      <blockquote class="latest">
        <EntryText entry={entry} first_name={shelf.first_name}/>
      </blockquote>
    }
    <p class="read-on">
      "Read {cover.moment_count.with_noun("moment", "moments")}" <Icon name={icons.arrow_right}/>
    </p>
  </li>
}

pub view GroupName(group: ListedGroup) {
  <span class="group-name bib-{group.color.name}"><span class="dot"></span>{group.name}</span>
}
