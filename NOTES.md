# Notes

These are the rules that must always hold, and the others that neither SPEC.md nor README.md gives. No question about the spec is open.

## Rules that must always hold
### Who may do what
| | Guardian | Instructor | Supervisor |
|-|-|-|-|
| Read a diary | Their own children's, while it's open | Any, at any time | Any, at any time |
| See the groups' accounts, and which children are in the club | No | Yes | Yes |
| Note that a child joined or left, and write moments | No | In any group | In any group |
| Change or delete a moment | No | Their own | Anyone's |
| Release a group's day, or take it back | No | No | Yes |
| See and manage guardians, accounts, children and groups | No | No | Yes |

Nobody gets an account without a supervisor's invitation, and a visitor sees nothing.

### Diaries
1. No child is in two groups at once.
2. A diary never includes a moment from a group that the child wasn't in at that time, even one that tags them.
3. A diary has every moment that the child was there for, once, in order of time and under the stay that it happened in. Rule 12 is the one exception.
4. Guardians see only their own children's diaries, and can't tell which other children are in the club.
5. In a diary, every other tagged child is “a friend”, and nothing says which.
6. A family reads a diary only whole, while it's *open*, which is while every group that the child was in that day is released. Until then it's just as if the child hadn't come. Only a supervisor's release opens it.
7. An open diary's moments and times don't change, and nor do a released group's.
8. A supervisor never releases a group that has changed since they looked at it. They've looked at it as it was when they opened the review, even if nobody had joined by then. Each later change stops their release of it, even if the screen has followed, until a refusal that was made after that change has named the group. A refusal to take it back counts too. A release isn't a change, even another supervisor's. Taking a group back is one, unless they do it on that same screen, and it never counts as looking.
9. Nobody writes a moment in someone else's name.
10. Every stay, moment and tag names a group or a child that exists.
11. A join never ends at a leaving that was noted for another group, unless the instructor saw that time and chose it, or the child's next stay begins then.
12. A moment that's “Only for the tagged children's families” leaves no trace in the diary or the cover of a child that it doesn't tag, even a brother's or a sister's, or in a preview. No cover quotes it.
13. A new moment with no words is offered the time that a freshly opened form would offer, unless the writer set its time.
14. Adding a tag leaves the other tags and words as they were. Only the tag that's being finished can change.

## Other rules
### Times
- Times are the club's wall clock, to the minute. A child is in a group from the minute that they join, up to but not including the minute that they leave. So a moment at the minute of a switch comes from the new group. Moments of one minute are in the order that they were written.
- Any past day can be written up, and none can be changed until it has begun somewhere on Earth. “Today” is the date on the person's device.
- Only today's forms offer the present time. A new moment is offered it while its group is out, and otherwise the time of the group's last moment, or 09:00. That stops following the clock when the words begin, where a tag is a word and spaces aren't. A time that the writer set stays until the moment is added. “Children join” and “Children leave” offer the time at which they're opened, or on another day 09:00 and 15:00. They move on to the present only if the phone wakes with no child ticked and no time set.
- A child who isn't noted as leaving is in the group until the day ends, and the supervisor is warned.
- Two stays in one group that are end to end are two chapters. The second is called “Still with …”, and the group's account doesn't say that the child left.

### Joining
- A join ends the child's stay in any other group at that minute, and changes none of their other stays. The new stay lasts until their next one, if there is one. But if the stay that it ends has a leaving time, and the next doesn't begin then, the form asks about the child and picks no answer. It says which group noted the leaving, and when, and “Left at 11:05” ends the new stay then. The questions follow the form's time, and an answer is kept for as long as its question is the same. “Select all” leaves out a child who would switch from another group.
- A refused join saves none of its children, and names the first who stops it. A lock is reported first. Next comes a form that's out of date, which didn't show the group that the child is in, or the question that's due, and that refusal says where the child now is. A missing answer comes last. The form keeps its ticks, and asks what's now due.

### Tags and moments
- A tag is @ and a child's first name, or their full name if two share the first. Case and accents don't count, and no two children may have the same full name. An @ directly before any other word is refused, even in an email address. An emoji is never part of a word.
- A tag's button finishes its child's tag, or a half-typed one that begins their name, if that's where the writer last typed. Otherwise it adds a tag at the end. The list first offers the child whom a tag already names, even if they've left the club. Choosing them doesn't repeat the name, and choosing another child replaces the whole tag.
- The writer and the supervisor are warned of an untagged name, even in a moment that's only for the tagged children's families. That's any word of a child's first name, any word of a last name that isn't in lower case, and any word with a capital straight after a tag, which may be a misspelled last name. A word of one character is an initial, and gets no warning, unless it's a child's whole first name, or is Chinese, Japanese or Korean, as the last name 林 is.
- A moment has up to 1,000 characters, counting its tags as they're typed. So once a namesake joins the club, one of that length has to be shortened when it's edited.
- An edit keeps every tag and word that the writer leaves alone. Its form shows a child's full name wherever the first would be misread.
- The box “Only for the tagged children's families” starts clear for each new moment, and an edit keeps it unless the writer changes it. A ticked moment is marked “Not shared with the whole group” wherever it's shown. If none of its children was there, it's still saved, and is in no diary.
- A brother or a sister is “a friend” too. A diary names one child, and reads the same for each of that child's guardians.

### Releases
- Warnings never stop a release. While the review has any, a link by “Release the day” leads to them. It's there for all the staff, even when that button isn't. A child with no guardian isn't a warning.
- “Release the day” chooses the groups that were on the screen when it was pressed. A group that had no child that day isn't among them, and isn't counted in “1 of 3 groups released”.
- If one chosen group stops a release or a taking back, it stops them all. A join that cuts a stay short changes that stay's group too. A new name or guardian changes no group, so a guardian who is linked while the supervisor confirms gets the diary too.
- A change that a release stands in the way of saves nothing, and its refusal names one group to take back. If it's about times, it also names the first child that it stops.
- The board lists each earlier day that has a diary that isn't open.
- A release mails a link, once each, to the guardians of the diaries that it opens, unless they've turned that off, are disabled or haven't accepted their invitation. The mail names no child, and a diary that opens again is mailed again. A waiting mail goes only if its guardian has an open diary for that day when it's tried. Clearing “Email the families” mails nobody for that release, and doesn't cancel a mail that's waiting.

### People
- An invitation lasts a week. Inviting someone who hasn't accepted, from either form, mails a new link and ends the old one. So a parent who is invited for two children gets two mails, and the later one works.
- A guardian who is linked to a child can read all of their open diaries, and loses them all when unlinked. Staff can be guardians too.
- Diaries show the present names of children, groups and authors, and only a supervisor changes a name. Nothing erases a diary, even once its child has left the club or its group is retired.
