# Ski Club Diaries

This is a web app for a children's ski club. Instructors write one account of each group's day, and every family gets a private story of their own child's, even if the child switched groups at lunch.

- **Instructors** note who joins and leaves, and write timed moments, typing @ to tag a child. They see what other families will read as they type, and who hasn't been mentioned. Ticking “Only for the tagged children's families” keeps a moment out of the rest of the group's diaries. If a child comes from a group that has noted a later leaving, the form asks whether they left then or stayed on.
- **A supervisor** sets up the club, checks the day for children with no mention and for names that aren't tagged, and releases each group as soon as it's ready. A group can be taken back, corrected and released again, with or without mail. Any supervisor can demote or disable another.
- **Guardians** get an email, and read their child's diary. It *opens* once every group that the child was in that day is released. Every other tagged child is “a friend”.

## From an empty club to a diary
You need Stet, and Node 22.15 or later. Start the app from this folder:

    ADMIN_EMAIL=you@example.com ADMIN_PASSWORD=choose-one stet run

It saves the club in the folder data, and prints its mail in place of sending it. Open http://127.0.0.1:8080, and sign in with that address and password. You're the first supervisor, and can do an instructor's work too. A real club invites its instructors under “People”.

1. Under “Groups”, add Foxes and Owls.
2. Under “Children”, add Mia Keller and Leo Berg, each with Foxes as their usual group. Press the “Invite a guardian” icon in Mia's row, and invite Ann at ann@example.com.
3. Under “Today”, open Foxes, and press “Children join”. Set the time to 09:00, press “Select all”, and save.
4. Set the moment's time to 10:00, type `@Mia raced @Leo to the lift.`, and press “Add moment”. Add `We built a snowman.` at 12:00 in the same way.
5. Now Mia switches groups. Under “Today”, open Owls, and press “Children join”. Set the time to 11:00, choose Mia Keller in “Find another child…”, and save. Add the moment `@Mia landed her first jump!` at 11:30.
6. Under “Today”, press “Review and release”. It warns that the children aren't noted as leaving, which doesn't stop you. Press “Release the day”, and then “Release”.
7. Copy the link from Ann's invitation, which was printed in the terminal, and open it in a private window. Choose a password, sign in as ann@example.com, and open today's diary.

Ann reads this. Leo's name is hidden, and the snowman is left out, since Mia was with Owls by then.

    With Foxes
    09:00–11:00 · told by Supervisor
      10:00  Mia raced a friend to the lift.

    Over to Owls
    from 11:00 · told by Supervisor
      11:30  Mia landed her first jump!

## What's proved, and what's tested
### Proved
`stet prove` shows that the server keeps these rules, for any saved data, in each call that ends without a panic. They all share three gaps:
- They start from tags that are already saved. Finding the tags in what's typed is only tested, and a name with no tag isn't hidden.
- They cover what the server is sent, and what it replies. That the page sends what its forms show, and draws the replies faithfully, is only tested.
- They trust Stet's libraries to say who signed in, to keep the rows and to send the reply.

A *stay* is a child's time in one group. A *ticked* moment is one that's “Only for the tagged children's families”. A *cover* is a diary's card in a family's list. A *revision* is a number that goes up whenever a group's day changes, is released or is taken back.

- **Who reads a diary.** If the child came, the staff can always read it, and the child's guardians can while it's open. Nobody else can.
- **What's in it.** It has a chapter for each of the child's stays that day. A chapter has that group's moments from during the stay, once each and in order of time, and no others. It leaves out just the ticked ones that don't tag this child, in a preview too. The child's own tag becomes their name, and every other becomes “a friend”. “Told by” names only people who wrote the chapter's moments. That it names all of them is only tested, and so are the links to other days.
- **The list of diaries.** A guardian's home lists just their own children. Paging reaches every open diary of the child's, and no other. A cover counts just its diary's moments. It quotes one of them that isn't ticked, if there is one, and never anything else. The covers' order, and which moment is quoted, are only tested.
- **What a guardian can't tell.** Their diaries, lists and account details, and any refusal of those, show nothing about:
  - which other children are in the club, or which friend was tagged;
  - what was written where their child wasn't, or only for other families;
  - a day whose diary isn't open, even whether the child came.

  This covers the four queries in src/privacy.stet. It doesn't hide the groups, the adults' names or how long a reply takes. Nor does it cover ids, each of which shows when its child, group or account was added.
- **A child's times.** No child is in two groups at once. Joining or leaving changes only the minutes from then until the child's next change, or until their next stay if they “stayed on”. Correcting or removing a stay changes only that stay. None of these touches another child, or another day.
- **When times are refused.** A change is refused if it doesn't fit the saved times, if the day hasn't begun anywhere on Earth, or if it would break one of the locks below. Nobody joins a retired group, or joins after leaving the club. Any other sound request is accepted.
- **Where a join ends.** A new stay ends only where the child's next stay begins, or at a leaving for which the answer was “Left at”. A join is refused unless it answers just the question that's due for each child.
- **Moments.** A new one is saved with the day, group, time and tick that were sent. An edit keeps its day and group. A ticked moment is never saved without a tag. A moment stays in its author's name, and only they or a supervisor can change it. It's only tested that a sound moment is accepted, that its words are saved as typed, and that an edit saves the words, time and tick that were sent.
- **Mentions.** The staff's figures for a day cover every child. A child's mentions are just the moments that tag them and that they were there for. The page's functions that pick out who came, and who has no mention, are proved too.
- **Releases.** Only a supervisor releases a group or takes it back. Their request says which revision of each group it's for, and which diaries will open or close, and it's refused if either is out of date. Otherwise it's accepted, if each group had a child and isn't in that state already, unless queuing its mail fails. No other group or diary is affected. That the revision is the one that the supervisor looked at, or was told of, is up to the page, and is only tested.
- **Locks.** A released group's moments and stays don't change. Nor do the times of a child whose diary is open, and no change to a child's times opens it. Any change to a group's moments or stays gives it a new revision, which is never used again.
- **Mail.** A release asks for mail about just the diaries that it opens, and for none if it's told not to. Finding those children's guardians is proved, and so is checking whether one still has an open diary. That each is then mailed once, and that those who shouldn't get a mail are skipped, is only tested.
- **Who changes what.** Only the staff note times and write moments. Only a supervisor changes groups, children and guardians, lists guardians or accounts, or invites, disables or promotes anyone. Signing up without an invitation is always refused.

The rules in `State.rules` that have a `proved require`, and the list in src/main.stet of who may open a private row, also cover code that's added later. A new query or mutation needs claims of its own for the rest.

### Checked at run time
A change that breaks one of these saves nothing:
- Only a supervisor sets someone else's name, and each person chooses their own mail.
- A stay, a moment and a tag name a group or a child that exists, and no day is saved for a child with no stays. A new build checks the older rows for this as it starts. The proofs that guardians get their diaries, and that they can't tell what's hidden, rest on every stay's group existing.
- A child's stays don't overlap. That's also checked when they're read back from the disk.

### Only tested
The rest is only tested. That includes the other warnings, the moments that the staff's screens list, the board's list of earlier days, the refusals' words, signing in and every screen. It also includes releasing each group of a day that an older build released whole.

- src/access.tests sends each write to a day from each role. It also plays scenes twice, and fails if any route's reply to a guardian shows which friend was tagged, which other children there are, or what was written in another group, only for other families or before the release.
- src/notices.tests keeps a mail waiting while a group or the day is taken back, or its guardian is disabled, is unlinked or turns mail off. It also checks that a guardian who hasn't accepted gets none.
- src/races.tests has two instructors, a supervisor and a guardian use one day at once, in hundreds of orders. Their answers have to fit a model. src/releases.tests races two groups' releases with the removal of a stay.
- share/tag_syntax.tests draws clubs whose names run into ordinary words, and checks that editing a moment keeps its tags and words after children are renamed or added. site/src/untagged_names.tests puts every emoji beside a name and a tag.
- site/src/tag_completion.tests draws texts and carets, and checks that adding a tag changes no other tag or word.
- src/screens/offered_times.tests draws what a writer does while time passes or their phone sleeps, and checks the time that each form offers.
- src/screens/unseen_changes.tests draws what the others do while a supervisor has the review open, on a slow connection too. She has to be stopped by just the changes that she hasn't been told of.
- src/screens/first_day.tests follows the example above.
- test/big_club.py compares 300 children's diaries, covers and mentions with a separate model, through the built server, and moves them all in one join. It releases their thirty groups by stages, and checks the open diaries and the mail after each. Ten guardians sign in to read their own, and are refused others'.
- test/whole_days.py starts the built server on data that was saved when only whole days were released, and moments had no box.
- That the review's link brings the warnings into view needs a layout, so only `stet test --browser src/screens/review.tests` checks it.

## Limits
Each of these can put the wrong words in a diary, or leave some out, so each says what to do about it.

### Names
- **Only a tagged name is hidden,** so “Leo fell over” reaches other families as it was typed, with a warning that doesn't stop a release. Put an @ before the name.
- **Some names get no warning:** a nickname, an initial, a last name in lower case, and a name that runs into other letters, as in “Mimi”, “M.K.”, “keller” and “Mias”. Tag the child in place of those, and read each account for them before releasing it.
- **A word after a tag can be read as part of the name,** so “@Ava rose early” loses “rose” for Ava Rose, and “gave @Mia Keller a hug” tags Mia Keller A, whose family then gets a moment that was only for Mia Keller's. Check the preview, and if it's wrong, put a comma after the tag or choose other words.

### Times
- **Noting an arrival again at an earlier time leaves two stays,** such as Foxes 09:00–10:00 and Foxes from 10:00, and a switch or a leaving at 09:30 then ends only the first, so the child is back in Foxes at 10:00. Correct an arrival by pressing its time under “Children”, and remove a stay that's left over with “Wasn't here”.
- **Removing a mistaken switch doesn't give the day back to the first group,** so the diary ends at the switch, and nothing warns of it. After “Wasn't here”, correct when the child left the first group.
- **A moment that's only for the tagged children's families misses a child who wasn't there,** even one who left at that very minute, and the review warns only if all of them were away. If the form says “Not in this group at that time”, give the moment a time when the child was there.
- **A phone that slept before its group had any children offers the last moment's time, or 09:00,** until it has heard that they joined. Check the time if you begin to type before they appear.

### Unsaved words
- **During a slow save, the form keeps what's typed for the next moment, but drops a tick** of “Only for the tagged children's families”. Wait for “Moment added”, and tick the box then.
- **Words that come back after a reload or Back can have a new time,** which may change whose diaries get them. Even a time that the writer set can be lost. Check the time, and set it back before adding the moment.
- **Unsaved words may come back only as a quote in a notice,** which doesn't say that the box was ticked, as after a link or a closed tab. Tick it again when you copy them into the form.

### Releases
- **Opening the review counts as looking at every group, even by Back or a reload,** so a supervisor who reads the accounts one by one isn't told of a change to one that they've already read. Leave the review open, and read the accounts in other tabs.

## Putting it online
Stet's pages are experimental.

For a hosting service, run `stet release --verify --target x86_64-linux-gnu` and then `stet deploy docker`, which adds a Dockerfile and out/backup. Ship everything in out/, and give it these settings. `stet doc DEPLOY BACKUPS` has the rest.
- HOST=0.0.0.0 serves other machines, and PORT is 8080 by default. HOSTS lists the names that people call it by, separated by commas, such as notes.example.com or a router's nas.lan or nas.fritz.box. The server refuses any other, apart from an address or a local name such as localhost.
- STET_BEHIND_PROXY=https says that a proxy in front of it handles TLS. With no proxy, as on a local network, set it to `none`. Passwords and cookies then travel unencrypted.
- DATA is the folder that it saves in, which has to be on a disk that lasts. After the first start, set DATA_THERE=1, so that it won't start empty if that disk is missing. Back it up with `out/backup --from FOLDER --to NEW_FOLDER`, and never with cp.
- ADMIN_EMAIL and ADMIN_PASSWORD add a supervisor. Use an address that's yours, since its mail can reset the password. If no supervisor can sign in, a new address adds another.
- SMTP is the mail relay's HOST:PORT, and SMTP_LOGIN is user:password@HOST if it needs a login. MAIL_FROM is the sender's address, and SITE_URL is where a mail's links lead. Without them, nobody can be invited.

The first start on data from a build that released only whole days gives each group of those days its own release. That build can't open the data afterwards, so back it up first. Nor can a build from before “Only for the tagged children's families” open data that uses that box.

## Finding your way
NOTES.md has the rules that must always hold, and those that this page leaves out. AGENTS.md says what to keep to when you change the code.

- share/ has what both sides use. That includes a child's itinerary, the reading of tags, and the refusal of a release that's out of date.
- src/ is the server. Start with state.stet for the data and its rules, access.stet for who may see what, story.stet for how a diary is built, and releases.stet for how it opens. access_specs.stet, attendance_specs.stet and privacy.stet are only for the proofs.
- site/ is the page, which starts in site/src/app.stet. seen_revisions.stet keeps what a supervisor has looked at, and offered_time.stet has the time that each form offers. The screens' tests are in src/screens/.

`stet run --watch` rebuilds the app as you edit it. The page is then on port 8081, so change 8080 to that in a printed link.

`stet test --scripts` runs all the tests, and `stet accept` records the saved types after they change. This command draws a screen with a lifelike day in it, and saves the picture in tmp/screenshots:

    echo 'sample_day().supervisor.open_tab("/").screenshot("board")' | stet eval src/main.stet

The page uses Stet's look, data tables, dialogs, menus, toasts, comboboxes and icons. It leaves out extra/sortable for moving children between groups, since a switch needs a time, which a drag doesn't give. It leaves out widgets/tabs, since each screen has an address of its own, and widgets/tooltips, since it's mostly used on phones. The review's groups are a plain list and not a data table, since only some rows can be ticked, and thirty cards would be too long on a phone.
