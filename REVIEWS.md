# Reviews

## 2027-01-08, of e151e25
One bug was found, and it's in the page. No wear, call or visit disagreed with the saved rows.

### Bug: a puppet whose name is typed is left out of the shot, with no warning
- **Input.** Fox has a Tail that stands 600 frames and has 500 of earlier wear. A producer opens "New shot", enters 010 and 200 frames, and types `Fox` in "Puppets in the shot". They press Escape, which closes the suggestions and leaves `Fox` in the field, and then Enter. Shift+Enter, with no Escape, does the same.
- **Right answer.** The shot has Fox, with "Repair before 010" for the Tail, as it does after Enter twice. NOTES.md says "A puppet's name that's typed for a shot counts as picked".
- **What it did.** It saved 010 with no puppets, closed the dialog and called no repair. The only sign is "No puppets" in the shot's row. The Tail would reach 700 on camera, and the shot would add nothing to its wear.
- **Also.** `Fo`, which is no puppet's name, is dropped by Escape and Enter too, though NOTES.md says that it's marked and the shot isn't saved. In "Correct shot", on a shot that has Fox, `Owl` and the same two keys save it with Fox alone.

This was seen in scenes, and both key sequences were repeated in Chromium on what `stet build` makes.

### For the owner to decide
Each of these follows README.md or NOTES.md, but could hurt someone. All were tried. The film is the ticket's: Fox's Tail stands 600, its shots are planned at 200, and 010 is logged at 200. The first five leave the Tail with less wear than it really has.
1. **A repair that's recorded late clears frames that were filmed after it.** The Tail is repaired after 010, but that isn't recorded yet. 020 is logged, and then 300 more frames are filmed and added to 010. Recording the repair "After shot 010" leaves 200, where the Tail has had 500. Frames that are added while the repair's form is open are cleared as well, with no warning. Should the form say that frames were added, and when?
2. **Shots that are logged out of order move a repair.** 020 is filmed, the Tail is repaired, and 030 is filmed, but 030 is logged before 020. Recording the repair "After shot 020" leaves 0, where the Tail has had 200. Should the order of the log be open to correction?
3. **A whole count gets past the refusal of added frames.** Once the Tail has been repaired, adding 24 to 010 is refused, but logging 224 is saved, and the Tail stays at 0. The log form doesn't mention the repair. This bears on the first open question in NOTES.md.
4. **The ticket's own slip still goes through.** Typing 24 under "Log the whole count", which is the first of the two forms, takes the Tail from 200 to 24. Should a much lower count be confirmed first?
5. **A shot that's put back adds no wear,** though its puppets may have been moved. Its dialog does warn of that.
6. **A skipped visit gives no warning.** With 020 logged and a margin of 10, a visit is planned before 030. That shot's screen doesn't mention it, and it starts with no warning, though its margin would take the Tail to 620. The visit then moves to before 040.
7. **Added frames can count too much.** A second animator who ticks the box and adds the same 24 makes 248. And if Bo adds 240 for 24, and Ann then adds 6, Bo's logging the true 230 leaves 446 until Ann logs it too or a producer settles it. Both leave two counts that differ, which the app flags.
8. **An admin who leaves can leave an admin behind.** They make someone else's invitee an admin, and are then disabled. The invitee's link still works, and gives that role.

### What else was tried, and held
- **Adding frames:** a double click, a reply that's lost for two minutes and then a second press or a reload, a slow addition followed by a whole count, an addition during a settling or while the next shot is on set, and a restart.
- **Input:** `2,5`, `2.000`, `1,200` and `1 200` in a Czech and an English browser, and names that differ by case, spaces or accents.
- **Edges:** shots at a part's allowance and a frame over it, with margins of 0 and 1, and a part that's listed mid-film.
- **Forms:** canceling or reloading a repair's form and opening another part's, and typing on one shot and going to another.
- **People:** a visitor's and a wrong role's calls, a producer taking over an admin's invitation, and reviving an expired one by "Forgot your password?".
- **Size:** 1,500 shots and 60 puppets of 20 parts, on the built server. Each query that was timed took under 0.3 s, and each screen under 5 s in Chromium.

Two callers at once and crashes during a save were left to the project's own tests, which weren't run.
