# Ski Club Diaries

Instructors write one account of each group's day, and every family gets a private story of their own child's, even if the child switched groups at lunch.

- **Instructors** note who joins and leaves, and write timed moments, typing @ to tag a child. They see what other families will read as they type, and who hasn't been mentioned.
- **A supervisor** sets up the club, checks the day for children with no mention and for names that aren't tagged, and releases it. Any supervisor can demote or disable another.
- **Guardians** get an email, and read their child's diary. Every other tagged child is “a friend”.

NOTES.md has the rules, and the questions that the brief leaves open.

## Starting it
It needs Node 22.15 or later.

    ADMIN_EMAIL=you@example.com ADMIN_PASSWORD=choose-one stet run --watch

Open http://127.0.0.1:8081, and sign in with those as the first supervisor. Add groups and children, and invite instructors and guardians. `stet run` prints the mail, with each invitation's link.

## What's proved, and what's tested
`stet prove` shows that:
- The story that's built from a child's times and a day's moments has every moment from the group that they were in at the time, and no other. Their own tag becomes their name, and every other becomes the same “a friend”. Fetching the right times and moments, and drawing the story, are only tested.
- The pass that opens a child's diaries goes to the staff and that child's guardians, and to nobody else. A guardian's pass gives no story for a day that isn't released. That each query asks for the right pass is only tested.
- No mutation changes a released day's moments or times, and any change to them raises the day's revision. That a release compares that revision is only tested.
- Only a supervisor releases a day, takes one back, or changes groups, children and guardians. Only the staff note times and write moments. A moment stays in its author's name, and only they or a supervisor change it.

That a child's stays don't overlap is checked whenever their day is changed or read back. It's proved that a day which passes that check never has them in two groups at once.

The rest is only tested, including how joining and leaving change those times, how tags are read from text, the counts of mentions, the warnings, the mail and every screen. Some tests play a scene twice, and fail if a guardian's replies show which friend was tagged, or what was written in another group or before the release. test/big_club.py compares 300 children's diaries with a separate model, through the built server.

Nothing hides a name that nobody tagged. The app only warns of those that it recognizes.

## Finding your way
- share/ has what both sides use: a child's itinerary, and tags.
- src/ is the server. Start with state.stet for the data and its rules, access.stet for who may see what, and story.stet for how a diary is built.
- site/ is the page, which starts in site/src/app.stet. Its tests are in src/screens/.

`stet test --scripts` runs all the tests, and `stet accept` records the saved types after they change. To look at a screen with a lifelike day in it, which saves a picture in tmp/screenshots:

    echo 'sample_day().supervisor.open_tab("/").screenshot("board")' | stet eval src/main.stet

The page uses Stet's look, data tables, dialogs, menus, toasts, comboboxes and icons. It leaves out extra/sortable for moving children between groups, since a switch needs a time, which a drag doesn't give. It leaves out widgets/tabs, since each screen has an address of its own, and widgets/tooltips, since it's mostly used on phones.

## Putting it online
Stet's pages are experimental.

For a hosting service, run `stet release --verify --target x86_64-linux-gnu` and then `stet deploy docker`, which adds a Dockerfile and out/backup. Ship everything in out/, and give it these settings. `stet doc DEPLOY BACKUPS` has the rest.
- HOST=0.0.0.0 serves other machines, and PORT is 8080 by default. HOSTS lists the names that people call it by, separated by commas, such as notes.example.com or a router's nas.lan or nas.fritz.box. The server refuses any other, apart from an address or a local name such as localhost.
- STET_BEHIND_PROXY=https says that a proxy in front of it handles TLS. With no proxy, as on a local network, set it to `none`. Passwords and cookies then travel unencrypted.
- DATA is the folder that it saves in, which has to be on a disk that lasts. After the first start, set DATA_THERE=1, so that it won't start empty if that disk is missing. Back it up with `out/backup --from FOLDER --to NEW_FOLDER`, and never with cp.
- ADMIN_EMAIL and ADMIN_PASSWORD add a supervisor. Use an address that's yours, since its mail can reset the password. If no supervisor can sign in, a new address adds another.
- SMTP is the mail relay's HOST:PORT, and SMTP_LOGIN is user:password@HOST if it needs a login. MAIL_FROM is the sender's address, and SITE_URL is where a mail's links lead. Without them, nobody can be invited.
