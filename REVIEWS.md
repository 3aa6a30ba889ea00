# Reviews

## 2027-01-08, of e151e25
One bug was found, and it's in the page. No wear, call or visit disagreed with the saved rows.

### Bug: a puppet whose name is typed is left out of the shot, with no warning
- **Input.** Fox has a Tail that stands 600 frames and has 500 of earlier wear. A producer opens "New shot", enters 010 and 200 frames, and types `Fox` in "Puppets in the shot". They press Escape, which closes the suggestions and leaves `Fox` in the field, and then Enter. Shift+Enter, with no Escape, does the same.
- **Right answer.** The shot has Fox, with "Repair before 010" for the Tail, as it does after Enter twice. NOTES.md says "A puppet's name that's typed for a shot counts as picked".
- **What it did.** It saved 010 with no puppets, closed the dialog and called no repair. The only sign is "No puppets" in the shot's row. The Tail would reach 700 on camera, and the shot would add nothing to its wear.
- **Also.** `Fo`, which is no puppet's name, is dropped by Escape and Enter too, though NOTES.md says that it's marked and the shot isn't saved. In "Correct shot", on a shot that has Fox, `Owl` and the same two keys save it with Fox alone.

This was seen in scenes, and both key sequences were repeated in Chromium on what `stet build` makes.

### For the owner to decide
Each of these follows README.md or NOTES.md, but could hurt someone. All were tried. The film is the ticket's: Fox's Tail stands 600, its shots are planned at 200, and 010 is logged at 200. The first five leave the Tail with less wear than it really has.
1. **A repair that's recorded late clears frames that were filmed after it.** The Tail is repaired after 010, but that isn't recorded yet. 020 is logged, and then 300 more frames are filmed and added to 010. Recording the repair "After shot 010" leaves 200, where the Tail has had 500. Frames that are added while the repair's form is open are cleared as well, with no warning. Should the form say that frames were added, and when?
2. **Shots that are logged out of order move a repair.** 020 is filmed, the Tail is repaired, and 030 is filmed, but 030 is logged before 020. Recording the repair "After shot 020" leaves 0, where the Tail has had 200. Should the order of the log be open to correction?
3. **A whole count gets past the refusal of added frames.** Once the Tail has been repaired, adding 24 to 010 is refused, but logging 224 is saved, and the Tail stays at 0. The log form doesn't mention the repair. This bears on the first open question in NOTES.md.
4. **The ticket's own slip still goes through.** Typing 24 under "Log the whole count", which is the first of the two forms, takes the Tail from 200 to 24. Should a much lower count be confirmed first?
5. **A shot that's put back adds no wear,** though its puppets may have been moved. Its dialog does warn of that.
6. **A skipped visit gives no warning.** With 020 logged and a margin of 10, a visit is planned before 030. That shot's screen doesn't mention it, and it starts with no warning, though its margin would take the Tail to 620. The visit then moves to before 040.
7. **Added frames can count too much.** A second animator who ticks the box and adds the same 24 makes 248. And if Bo adds 240 for 24, and Ann then adds 6, Bo's logging the true 230 leaves 446 until Ann logs it too or a producer settles it. Both leave two counts that differ, which the app flags.
8. **An admin who leaves can leave an admin behind.** They make someone else's invitee an admin, and are then disabled. The invitee's link still works, and gives that role.

### What else was tried, and held
- **Adding frames:** a double click, a reply that's lost for two minutes and then a second press or a reload, a slow addition followed by a whole count, an addition during a settling or while the next shot is on set, and a restart.
- **Input:** `2,5`, `2.000`, `1,200` and `1 200` in a Czech and an English browser, and names that differ by case, spaces or accents.
- **Edges:** shots at a part's allowance and a frame over it, with margins of 0 and 1, and a part that's listed mid-film.
- **Forms:** canceling or reloading a repair's form and opening another part's, and typing on one shot and going to another.
- **People:** a visitor's and a wrong role's calls, a producer taking over an admin's invitation, and reviving an expired one by "Forgot your password?".
- **Size:** 1,500 shots and 60 puppets of 20 parts, on the built server. Each query that was timed took under 0.3 s, and each screen under 5 s in Chromium.

Two callers at once and crashes during a save were left to the project's own tests, which weren't run.

## 2027-01-08, a second review, of de31524
This looked where the review above didn't, using what `stet build` makes, and Chromium for the page. One small bug was found, and it's in the page. The code hasn't changed since that review, so its bug is still open.

### Bug: a phone that's held sideways has no repair warning above the log form
- **Input.** In the ticket's film, 010, 020 and 030 are each logged at 200, so the Tail is at 600 of 600 and the Neck at 800 of 900. An animator opens 040 on a phone that's held sideways, at 844 by 390.
- **Right answer.** "Repair before 040", with Fox's Tail and Neck, is above the log form, as it is when the phone is upright. NOTES.md says "On a phone, a shot's warnings are above its log form: the repairs that are called before it…".
- **What it did.** That warning isn't shown at all. The screen has the heading, "Start filming" and the log form. The first word of a repair is a small note under the Tail's meter, which is below the form, 564 pixels down a screen of 390.
- **Also.** It happens at widths from 769 to about 1,000 pixels, which takes in an upright tablet at 820 by 1,180. "Start filming" still warns, but starting is optional, so an animator who only logs can miss the call.

### For the owner to decide
README.md and NOTES.md rule none of these out, but each could hurt someone. All were tried.
1. **The workshop's sheets don't mention a shot that's too long for a fresh part.** Fox's fresh Tail stands 600, and its only shot is planned at 700. The Schedule flags it. But the call sheet says "No repairs are called", the Visits sheet "No visits are planned", and the list of puppets just 0 / 600. Fox's own screen says "600 left", with a bar of 700 in its chart. Should the sheets that the workshop prints carry the flag?
2. **Typing the name of a puppet that's already in the shot can add its double.** With Fox in the shot and a "Fox 2" in the workshop, typing `Fox` in "Edit shot" and pressing Enter twice saves it with both. Fox 2 is the highlighted suggestion and gets a chip, but nobody named it, and it will take the shot's wear.
3. **A correction can wear a part that was repaired after the shot.** Owl is in 005, and was also in 010, which lists only Fox. Its Wing is repaired after 010, but the form only offers "After shot 005". Correcting 010 to have Owl then gives the fresh Wing 200, so its next call comes early. Should the correction say that Owl has a repair in that stretch?
4. **A producer can undo an admin's disabling.** An admin disables someone in the workshop, a producer enables them, and they sign in with their old password. NOTES.md only says that a producer can invite or disable.
5. **On a phone, a long visit form opens with its first parts out of sight.** At 390 by 700, a puppet with 20 used parts opens at the note and "Record visit", with the title and 8 ticked parts scrolled off the top. A part that was planned but not repaired could be recorded unseen. With 12 parts they all show.
6. **A second film can't use the first one's shot numbers.** A finished 010 can't be removed, so a new 010 is refused until the old one is corrected to another number. Is one server meant for just one film?

### What else was tried, and held
- **Callers at once:** four animators logging the same 100 shots while others were being moved, and two admins disabling each other.
- **Crashes:** the server was killed ten times while four animators added frames. No addition that had been answered was lost, and none counted twice.
- **The data:** an upgrade from c917737 kept the wear, calls, repairs, sessions and an open invitation. The server refuses to start on a journal that's cut short, altered, missing or in use, and so does c917737 once a margin has been saved.
- **Changes under an open screen:** during a drag, an edit, a settling, a menu in People, the choice of a double, and the questions before a start, a reopening and taking back a repair. Also a drag while offline, a restart, and a session that ends.
- **People:** inviting someone three times, accented addresses, disabling the sender of a disabled invitee, and restarting with an ADMIN_EMAIL that's a disabled admin's or an animator's.
- **The page:** plain http under a local name with nine tabs, picking a puppet by touch, searching and sorting the log, Prague's time, names with markup, emoji or control characters, and counts such as `1e3` and `200+24`.
- **Size:** moving a shot among 1,500, and opening a puppet that has 2,800 repairs, each took under 3 s.

A real mail relay, `stet release` and backups weren't tried, and the project's own tests weren't run.
