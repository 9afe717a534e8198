# Reviews

## 2027-01-09, at 87f3675
I read the server and the page, and tried them in scenes, and as the built server with Chromium at a phone's width. I tried odd names and dates, a visitor, another child's guardian, a repeated request, a release racing a moment, two supervisors removing each other, a kill and a restart, a diary taken back while it's read, and the moment's box through reloads, Back and slow saves. I also ran 120 days of 300 children and 1,200 invited guardians, where a day's sheet and a release each took about 0.1 s.

I found no way to read another child's diary, to be in two groups at once, or to get a ticked moment without being tagged in it. I found three bugs, and saw each in the built program.

Mia Keller and Leo Berg are in Foxes from 09:00 in all of these. Ann is Mia's guardian, and Bob is Leo's.

### Bugs
**1. After an @ is put before a name, tagging another child takes that tag away.**
- Input: edit the moment “Leo raced”. Put the cursor before “Leo” and type @, as the warning says to. Press Escape and End, and then the button “@Mia”. Save, and release. A new moment's form does the same.
- Right answer: “@Leo raced @Mia”. Leo's tag was whole, the preview already hid him, and the cursor was at the end. NOTES.md says that an edit keeps every tag that the writer leaves alone.
- What it did: the text became “@Mia Leo raced”. Ann read “Mia Leo raced”, and Bob “A friend Leo raced”. So Leo's name is shown, and his mention goes to Mia. “Not tagged: Leo” does come back before the save.
- Also, straight after typing that @: the button “@Leo”, or picking Leo Berg from the list, gives “@Leo Leo …”. Tab tags the first child in the list, as in “@Elif Leo …”.

**2. An untagged name straight after ⛷️, ❄️ or ❤️ gets no warning.**
- Input: “⛷️Leo fell over.”, and then review and release. In scenes, “❄️Leo fell.” and “Well done ❤️Leo❤️” do the same.
- Right answer: “Not tagged: Leo” in the form, and a warning in the review and in the release's confirmation, as “🎿Leo fell over.” and “⛷️ Leo fell over.” get. NOTES.md promises one for any word of a first name, and this one runs into no other letter.
- What it did: none of the three warned, and Ann read “⛷️Leo fell over.”
- The same goes for a child whose whole first name is one character. With 蓮 林 in the club, “蓮 fell over.” reached Ann with no warning. That's a name, and not an initial.

**3. In two cases, a supervisor releases a group that has changed since they opened the review, and isn't stopped.**
- Input A: Sue opens the review, and leaves it open. An instructor adds a moment to Foxes, and a second supervisor releases Foxes. Once her screen has followed, Sue presses “Take back” for Foxes and confirms, and then releases the day.
- Input B: Sue opens the review of a day on which nobody has joined yet. An instructor writes a moment in Foxes, and then notes that Mia and Leo joined. Once her screen has followed, Sue releases the day.
- Right answer: the first try is refused, and names Foxes. That's rule 8, and NOTES.md says that a change after the review was opened “stops its release once, even if the screen has followed it”. It is refused in A without the second supervisor's release and the taking back.
- What it did: both were released at the first try, with a moment that Sue had never seen.

### For the owner to decide
README.md or NOTES.md names the first four. I tried each, and each could hurt a family.
- **A namesake can get a moment that was meant for one family.** With Mia Keller and Mia Keller A in Foxes, “Gave @Mia Keller a hug when she cried.”, with the box ticked, went to Mia Keller A's family alone, as “Gave Mia hug when she cried.” The app suggests such initials when two children share a name. In the same way, “@Ava rose early.” read “A friend early.”
- **Two stays that are end to end undo a switch, or a leaving.** Mia's arrival was noted at 10:00 and again at 09:00, and then Owls noted her at 09:30. Her diary had Foxes' 11:00 moment, and not Owls'. Leo, with the same two stays, was noted as leaving at 09:30, and got that moment too. Only the join is in README.md's limits. The review listed both as “Not noted as leaving”.
- **Removing a mistaken switch loses the rest of the day.** After “Wasn't here” on Mia's 11:00 switch to Owls, her diary ended at 11:00, and the review had no warning at all.
- **Some names reach other families with no warning.** “Mias”, “Mimi” and “keller” all did.
- **During a slow save, the form keeps typing for later, but drops a tick.** With 4 s of delay, I pressed “Add moment”, pressed the box, and typed the next moment. Once the first was saved, the words appeared with the box clear, and adding them shared them with the group. Words that were added to a ticked moment during its save came back the same way. The form was dimmed meanwhile, and then said “Other families read”, so I don't count it as a bug.
- **Words that come back after a reload or Back can have a new time.** In a scene, a moment that was begun at the form's own 09:00 came back five minutes later as 09:05. If a child switched in between, that changes who gets it. The form does show the new time.

## 2027-01-09, at 94073b3
The code is as it was for the review above, so its bugs stand. I looked where it didn't, all in the built server with Chromium:
- **Time:** forms that are left open, a phone that sleeps, and zones from UTC−11 to UTC+14.
- **Mail,** through a relay that refuses one address, defers one, hangs on one or is down, with a kill while sending, and with addresses that aren't ASCII. A bad address held up no other, and a deferred mail came five minutes later.
- **Accounts:** a demotion, an unlinking and a session's end while a screen is open, the next person at that browser, Back after signing out, and two supervisors editing one child's guardians.
- **Data:** a file that's cut short or has one bit changed, and a second server on one folder. Each refused to start. A moment that was sent during a 36 s outage was saved once, with its tick.
- **The page's speed,** with 300 children, 450 moments of 1,000 characters and the processor slowed fourfold. Its longest pause was about 0.5 s.

I found two bugs. Mia and Leo are in Foxes from 09:00, and Zoe is in Owls. Ann is Mia's guardian.

### Bugs
**1. A form can offer a time that's hours old, so a moment reaches a child who had left the group.**
- Input A: Ivo has Foxes' account open at 09:30. He types one letter and deletes it, which leaves the form empty. Owls note that Mia joined at 11:00. At 13:30 he types “We did the black run.”, and presses “Add moment”. Foxes and Owls are released. Ticking and clearing the box, or pressing a tag's button and deleting the tag, leaves the time stuck too.
- Input B: he touches nothing at 09:30, but his phone sleeps until 13:30, and he begins typing within a few seconds of waking it.
- Right answer: the form offers 13:30, as it does if it was never touched and has been awake for ten seconds, and Mia's diary doesn't have the moment. She wasn't there, and the form's own test says that “a moment is timed now while the group is out”. Ivo never chose 09:30.
- What it did: the field still said 09:30, and the moment was saved with that time and no warning. Ann read it under “With Foxes 09:00–11:00”. In B, “Children leave” also offers 09:30 and keeps it, and lists Mia as still in Foxes.
- How I saw it: I ran A to the diary on the real clock, with minutes in place of hours, and saw its field stick for four hours by moving the page's clock. For B, I hid the page and moved its clock on without running its timers. I had no real phone.

**2. A group that changes while a release is being refused is then released unseen.**
- Input: Sue opens the review, and Ivo adds a moment to Foxes. On a connection with 1 s of delay, she releases the day. While the refusal is on its way, 0.4 s after her press, Ivo adds a moment to Owls. The message names only Foxes. She releases the day again, without leaving the review.
- Right answer: that try is refused, and names Owls, as it is if Owls' moment comes a few seconds later. That's rule 8, and NOTES.md says that a later change “stops its release once”, and that “the message names the groups to look over”.
- What it did: both groups were released. Nothing had told Sue that Owls had changed. This needs neither of the situations in bug 3 above.

### For the owner to decide
- **Reading the accounts one by one gets round rule 8.** Sue opened Foxes' account from the review, went Back, and opened Owls'. Ivo then added a moment to Foxes. She went Back and released the day, and wasn't stopped. NOTES.md counts opening the review as looking, and each Back opens it afresh. But the review shows no moment's words, so this is how a careful supervisor would work.
- **A whole tag can turn into another child's.** With Leo and Leonie in Foxes, I typed “Well done @Leo”, ticked the box, and pressed “@Leonie” to add her. That gave “Well done @Leonie”. With Ruben in Foxes, and Ben not there until after the form's time, “Tears at the top for @Ben” and Tab gave “… @Ruben”. I then set the time and ticked the box, and it was saved for Ruben's family alone. The text and the preview show both changes.
- **A ticked moment can miss one of its families, with no warning in the review.** Mia left at 11:00, and “@Mia and @Leo crashed, and she went home.” was ticked and timed 11:00. Rule 2 keeps it from Ann. Both had other mentions, and the review said that “nothing else needs a look”. It warns only if every tagged child was away.
- **Unsaved words can come back without their tick.** After a link away and back, a closed tab, or a reload once a tag's button had been used, the form was empty with the box clear. A notice quoted “@Leo cried.”, and didn't say that it had been ticked. So someone who copies it back has to remember to tick it again.
