# Reviews

## 2027-01-09, at 87f3675
I read the server and the page, and tried them in scenes, and as the built server with Chromium at a phone's width. I tried odd names and dates, a visitor, another child's guardian, a repeated request, a release racing a moment, two supervisors removing each other, a kill and a restart, a diary taken back while it's read, and the moment's box through reloads, Back and slow saves. I also ran 120 days of 300 children and 1,200 invited guardians, where a day's sheet and a release each took about 0.1 s.

I found no way to read another child's diary, to be in two groups at once, or to get a ticked moment without being tagged in it. I found three bugs, and saw each in the built program.

Mia Keller and Leo Berg are in Foxes from 09:00 in all of these. Ann is Mia's guardian, and Bob is Leo's.

### Bugs
**1. After an @ is put before a name, tagging another child takes that tag away.**
- Input: edit the moment “Leo raced”. Put the cursor before “Leo” and type @, as the warning says to. Press Escape and End, and then the button “@Mia”. Save, and release. A new moment's form does the same.
- Right answer: “@Leo raced @Mia”. Leo's tag was whole, the preview already hid him, and the cursor was at the end. NOTES.md says that an edit keeps every tag that the writer leaves alone.
- What it did: the text became “@Mia Leo raced”. Ann read “Mia Leo raced”, and Bob “A friend Leo raced”. So Leo's name is shown, and his mention goes to Mia. “Not tagged: Leo” does come back before the save.
- Also, straight after typing that @: the button “@Leo”, or picking Leo Berg from the list, gives “@Leo Leo …”. Tab tags the first child in the list, as in “@Elif Leo …”.

**2. An untagged name straight after ⛷️, ❄️ or ❤️ gets no warning.**
- Input: “⛷️Leo fell over.”, and then review and release. In scenes, “❄️Leo fell.” and “Well done ❤️Leo❤️” do the same.
- Right answer: “Not tagged: Leo” in the form, and a warning in the review and in the release's confirmation, as “🎿Leo fell over.” and “⛷️ Leo fell over.” get. NOTES.md promises one for any word of a first name, and this one runs into no other letter.
- What it did: none of the three warned, and Ann read “⛷️Leo fell over.”
- The same goes for a child whose whole first name is one character. With 蓮 林 in the club, “蓮 fell over.” reached Ann with no warning. That's a name, and not an initial.

**3. In two cases, a supervisor releases a group that has changed since they opened the review, and isn't stopped.**
- Input A: Sue opens the review, and leaves it open. An instructor adds a moment to Foxes, and a second supervisor releases Foxes. Once her screen has followed, Sue presses “Take back” for Foxes and confirms, and then releases the day.
- Input B: Sue opens the review of a day on which nobody has joined yet. An instructor writes a moment in Foxes, and then notes that Mia and Leo joined. Once her screen has followed, Sue releases the day.
- Right answer: the first try is refused, and names Foxes. That's rule 8, and NOTES.md says that a change after the review was opened “stops its release once, even if the screen has followed it”. It is refused in A without the second supervisor's release and the taking back.
- What it did: both were released at the first try, with a moment that Sue had never seen.

### For the owner to decide
README.md or NOTES.md names the first four. I tried each, and each could hurt a family.
- **A namesake can get a moment that was meant for one family.** With Mia Keller and Mia Keller A in Foxes, “Gave @Mia Keller a hug when she cried.”, with the box ticked, went to Mia Keller A's family alone, as “Gave Mia hug when she cried.” The app suggests such initials when two children share a name. In the same way, “@Ava rose early.” read “A friend early.”
- **Two stays that are end to end undo a switch, or a leaving.** Mia's arrival was noted at 10:00 and again at 09:00, and then Owls noted her at 09:30. Her diary had Foxes' 11:00 moment, and not Owls'. Leo, with the same two stays, was noted as leaving at 09:30, and got that moment too. Only the join is in README.md's limits. The review listed both as “Not noted as leaving”.
- **Removing a mistaken switch loses the rest of the day.** After “Wasn't here” on Mia's 11:00 switch to Owls, her diary ended at 11:00, and the review had no warning at all.
- **Some names reach other families with no warning.** “Mias”, “Mimi” and “keller” all did.
- **During a slow save, the form keeps typing for later, but drops a tick.** With 4 s of delay, I pressed “Add moment”, pressed the box, and typed the next moment. Once the first was saved, the words appeared with the box clear, and adding them shared them with the group. Words that were added to a ticked moment during its save came back the same way. The form was dimmed meanwhile, and then said “Other families read”, so I don't count it as a bug.
- **Words that come back after a reload or Back can have a new time.** In a scene, a moment that was begun at the form's own 09:00 came back five minutes later as 09:05. If a child switched in between, that changes who gets it. The form does show the new time.
