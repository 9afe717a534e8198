// One child's story of one day. A guardian reads it here, and the staff preview it.
import icons { Icon }
import locale
import time { Date }
import ../../share/clock { clock_text }
import ../../src/diaries { Diary, DiaryChapter }
import ../../src/story { Entry }
import ./kind_icon { KindIcon }
import ./layout { Shell }
import ./not_shared { NotShared }
import ./prose

view DiaryScreen(child_id: Text, date: Date) at "/diaries/{child_id}/{date}" in Shell {
  live diary = await Server.diaries.read(child_id, date)

  <title>"{@diary.first_name}'s day, {locale.date(date)}"</title>
  <article class="diary">
    if not @diary.waiting_for.is_empty() {
      <p class="alert warning">
        "This is a preview, which the family can't read yet. It's waiting for {locale.list(@diary.waiting_for)} to be released."
      </p>
    }
    <header class="hero">
      <hgroup>
        <h1>"{@diary.first_name}'s day on the snow"</h1><p>{locale.date(date, :full)}</p>
      </hgroup>
    </header>
    for i, chapter in @diary.chapters key i {
      <ChapterView
        chapter={chapter}
        title={chapter_title(@diary, i)}
        first_name={@diary.first_name}
      />
    }
    <nav class="row" aria-label="Other days">
      if @diary.earlier is some(earlier) {
        <a class="button" href="/diaries/{child_id}/{earlier}">
          <Icon name={icons.chevron_left}/>{locale.date(earlier, :month_and_day)}
        </a>
      }
      if @diary.later is some(later) {
        <a class="button" href="/diaries/{child_id}/{later}">
          {locale.date(later, :month_and_day)}<Icon name={icons.chevron_right}/>
        </a>
      }
      <a class="button ghost end" href="/diaries/{child_id}">"All days"</a>
      <button class="ghost" on.click={Window.print()}><Icon name={icons.printer}/>"Print"</button>
    </nav>
  </article>
}

fn chapter_title(diary: Diary, position: Size) -> Text {
  DiaryChapter { stay, group, .. } = diary.chapters[position]
  if position == 0 { return "With {group.name}" }
  if stay.continues(diary.chapters[position - 1].stay) { return "Still with {group.name}" }
  is_back = diary.chapters[..position].any(earlier => earlier.group.id == group.id)
  if is_back { "Back with {group.name}" } else { "Over to {group.name}" }
}

view ChapterView(chapter: DiaryChapter, title: Str, first_name: Str) {
  <section class="chapter bib-{chapter.group.color.name}">
    <hgroup>
      <h2>{title}</h2>
      <p>
        {chapter.stay.times()}
        if not chapter.authors.is_empty() { " · told by {locale.list(chapter.authors)}" }
      </p>
    </hgroup>
    if chapter.entries.is_empty() {
      <p class="muted">"Nothing was written about this part of the day."</p>
    }
    <ol class="timeline">
      for i, entry in chapter.entries key i {
        <li>
          <time>{clock_text(entry.at)}</time>
          <span class="marker kind-{entry.kind.name}" title={entry.kind.label}>
            <KindIcon kind={entry.kind}/>
          </span>
          <div class="stack tight">
            <EntryText entry={entry} first_name={first_name}/>
            if entry.is_only_for_tagged { <NotShared/> }
          </div>
        </li>
      }
    </ol>
  </section>
}

pub view EntryText(entry: Entry, first_name: Str) {
  <p class="prose">
    for i, text in prose.spell_out(entry.phrases, first_name) key i {
      if entry.phrases[i] is :own_name { <mark>{text}</mark> } else { "{text}" }
    }
  </p>
}
