# Notes

## Open questions
- Is another supervisor's release a change to the group, if nothing else has changed? It's taken not to be, since the moments and times are as they were. So Sue can take that group back and release it at the first try.

## Rules that must always hold
### Who may do what
| | Guardian | Instructor | Supervisor |
|-|-|-|-|
| Read a diary | Their own children's, while it's open | Any, at any time | Any, at any time |
| See the groups' accounts, and which children are in the club | No | Yes | Yes |
| Note that a child joined or left, and write moments | No | In any group | In any group |
| Change or delete a moment | No | Their own | Anyone's |
| Release a group's day, or take it back | No | No | Yes |
| See and manage guardians, accounts, children and groups | No | No | Yes |

Nobody gets an account without a supervisor's invitation, and a visitor sees nothing.

### Diaries
1. No child is in two groups at once.
2. A diary never includes a moment from a group that the child wasn't in at that time, even one that tags them.
3. A diary has every moment that the child was there for, once, in order of time and under the stay that it happened in. Rule 12 is the one exception.
4. Guardians see only their own children's diaries, and can't tell which other children are in the club.
5. In a diary, every other tagged child is “a friend”, and nothing says which.
6. A family reads a diary only whole, while it's *open*, which is while every group that the child was in that day is released. Until then it's just as if the child hadn't come. Only a supervisor's release opens it.
7. An open diary's moments and times don't change, and nor do a released group's.
8. A supervisor never releases a group that has changed since they looked at it. Each change after they opened the review stops their release of it, until a refusal that was made after that change has named the group. Their own taking back isn't a change.
9. Nobody writes a moment in someone else's name.
10. Every stay, moment and tag names a group or a child that exists.
11. A join never ends at a leaving that was noted for another group, unless the instructor saw that time and chose it, or the child's next stay begins then.
12. A moment that's “Only for the tagged children's families” leaves no trace in the diary or the cover of a child that it doesn't tag, even a brother's or a sister's, or in a preview. No cover quotes it.
13. A new moment with no words is offered the time that a freshly opened form would offer, unless the writer set its time.
14. Adding a tag leaves the other tags and words as they were. Only the tag that's being finished can change.

## Other rules
- Times are the club's wall clock, to the minute. A child is in a group from the minute that they join, up to but not including the minute that they leave. So a moment at the minute of a switch comes from the new group. Moments of one minute are in the order that they were written.
- A new moment is offered the present time while its group is out, and otherwise the time of the group's last moment, or 09:00. That follows the clock whenever the moment has no words, and stops when they begin. A tag is a word, and spaces aren't. A time that the writer set stays until the moment is added.
- “Children join” and “Children leave” offer the time at which they're opened. If the phone wakes with one open, and no child ticked and no time set, it offers the present time.
- A child has a personal mention if they're tagged in a moment that they were there for. A tag from another group only hides their name.
- A moment that's only for the tagged children's families is marked “Not shared with the whole group” wherever it's shown. It's a personal mention, and their covers count it. A cover with no other moment quotes nothing.
- That box starts clear for each new moment, and an edit keeps it unless the writer changes it. With it ticked, a moment that has no tag is refused.
- Ticking the box doesn't bring a moment to a tagged child who wasn't there (rule 2). If none of them was, it's saved and is in no diary, and the writer and the supervisor are warned. An untagged name in it still gets its warning, since the tagged children's families would read it.
- Joining a group ends the child's stay in any other at that minute, and changes none of their other stays. The new stay lasts until their next one, and has no leaving time if there's none. It's refused if the instructor's screen didn't show the child in that other group.
- A join never changes the second of two stays that are end to end in one group. The new stay ends where that one begins, and nothing is asked.
- If that other stay has a leaving time, and the next doesn't begin then, the form asks about the child and picks no answer. It says which group noted the leaving, and when. “Left at 11:05” ends the new stay then, and “Stayed on” lets it last as any other would. The questions follow the form's time, and an answer is kept for as long as its question is the same.
- A join saves none of its children if an answer is missing, or if the question that's due isn't the one that the form showed. The message names the first such child, and gives their present times if those have changed. The form keeps its ticks, and asks what's now due.
- A child who isn't noted as leaving is in the group until the day ends. The supervisor is warned.
- Correcting or removing a stay never changes another. So after a mistaken switch is removed, the first stay's end has to be corrected too.
- Two stays in one group that are end to end, as when an arrival is noted again at an earlier time, stay two chapters. The second is called “Still with …”, and the group's account doesn't say that the child left.
- Any past day can be written up. A day can't be changed until it has begun somewhere on Earth, and “today” is the date on the person's device.
- A tag is @ and a child's first name, or their full name if two share the first. Case and accents don't count, and no two children may have the same full name. An @ directly before any other word is refused, even in an email address.
- A tag's button finishes its child's tag, or a half-typed one that begins their name, if that's where the writer last typed. Otherwise it adds a tag at the end, so it never changes one that names another child.
- If a tag already names a child, the list offers them first, even if they've left the club, and choosing them doesn't repeat the name. Choosing another child from the list replaces the whole tag.
- A word in lower case after a tag is read as part of the name if it fits, since hiding a name matters more than keeping a word. That can also pick a namesake: if the club has a Mia Keller A, “gave @Mia Keller a high five” tags her.
- A brother or a sister is “a friend” too. A diary names one child, and reads the same for each of that child's guardians.
- An untagged name reaches other families as it was typed. The writer and the supervisor are warned, but can go on. A nickname, an initial, or a name that runs into other letters, as in “Mias”, goes unnoticed.
- The warning of an untagged name is for any word of a child's first name, any word of a last name that isn't in lower case, and any word with a capital straight after a tag, which may be a misspelled last name.
- An emoji is never part of a word, so it doesn't stop that warning, or a tag that it touches. A word of one character is an initial, unless it's a child's whole first name, or is Chinese, Japanese or Korean, as the last name 林 is.
- A moment has up to 1,000 characters, counting its tags as they're typed. So once a namesake joins the club, one of that length has to be shortened when it's edited.
- An edit keeps every tag and word that the writer leaves alone. Its form shows a child's full name wherever the first would be misread.
- Warnings never stop a release. A group that had no child that day can't be released, and isn't counted in “1 of 3 groups released”.
- While the review has warnings, a link by “Release the day” leads to them. It's there for all the staff, even when that button isn't. A child with no guardian isn't a warning.
- A release is refused whole if a chosen group has changed since the supervisor looked, or if it would open other diaries than its confirmation counted. A join that cuts a stay short changes that stay's group too. “Release the day” chooses the groups that were on the screen when it was pressed.
- A supervisor has looked at a group as it was when they opened the review, even if nobody had joined by then. A later change stops its release even if the screen has followed it, and the message names the groups to look over. A refusal to take a group back names it in the same way.
- Taking a group back on that screen isn't a change, and doesn't count as looking at one. Taking it back in another tab is a change, as another supervisor's is. A release isn't one.
- Taking back is refused whole if a chosen group has been taken back since the button was pressed, or if it would close other diaries than its confirmation counted.
- A new name or guardian doesn't stop a release, as a change to the group's own moments or times does. So a guardian who is linked while the supervisor confirms gets the diary too.
- A child whose diary is open joins no group. No join cuts short a stay in a released group, and a stay isn't removed if that would open the diary. Each refusal saves nothing, and names one group to take back. One about times also names the first child that it stops.
- The board lists each earlier day that has a diary that isn't open.
- A release mails a link, once each, to the guardians of the diaries that it opens, unless they've turned that off, are disabled or haven't accepted their invitation. It mails nobody if “Email the families” is cleared. The mail names no child, and a diary that opens again is mailed again.
- A waiting mail goes only if its guardian has an open diary for that day when it's tried. Clearing the box on a later release doesn't cancel it.
- A day that was released whole, before groups could be, has each group that had a child released.
- An invitation lasts a week. Inviting someone who hasn't accepted, from either form, mails a new link and ends the old one. So a parent who is invited for two children gets two mails, and the later one works.
- A child who leaves the club, and a group that's retired, can't be in a new stay. Their diaries stay, and nothing erases them.
- A guardian who is linked to a child can read all of their open diaries, and loses them all when unlinked. Staff can be guardians too.
- Diaries show the present names of children, groups and authors. Only a supervisor changes a name.
