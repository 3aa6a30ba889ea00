# Notes

## Rules that always hold
Who may do what, where an admin may do every job:
- Everyone in the crew sees the whole film, and a visitor sees none of it. Only producers and admins see email addresses.
- Only the workshop lists puppets and parts, records visits, and records or takes back repairs.
- Only a producer adds, edits, corrects, orders or removes shots, settles a count, reopens a finished shot, or sets the margin.
- Only an animator starts a shot, logs its frames or adds to them, and never in someone else's name.
- Only a producer, or the animator who started it, puts a shot back.

Getting in:
- Only people who were invited can sign in. Disabling someone, or giving them a lower role, withdraws for good every unused invitation that they're known to have sent last.
- Following "Starting it" in README.md exactly, with no mail relay, is enough to invite someone and have them sign in.
- A server that's set to send mail through a relay never prints a password link in its log.

Wear and counts:
- Every part of a puppet wears in every frame of its shots. Its wear is the logged frames of those since its last repair.
- A shot's wear counts once, however many animators log it, and however often. When counts differ, the highest is used until a producer settles it.
- Shots count as filmed in the order that they were first logged. One that's first logged after a repair was recorded counts against the fresh part.
- No animator lowers their own count without being asked. They're given both numbers, and told that extra frames go under "Add frames". Declining saves nothing. If their count changes while they're being asked, and this would still lower it, it's refused until they log it again. No other count is asked about.
- Adding frames never lowers a count or any wear. It changes no other shot, and no puppet that isn't in the shot.

Shots:
- A puppet is on one set at a time, and can't be removed while it's in a shot.
- A puppet's name that's typed in a shot's form counts as picked, however the form is sent. If no puppet has that name, it's marked, and the shot isn't saved until it's taken out of the chips and the field.
- A finished shot can't be removed, or edited except to correct its number, title and puppets. A correction never changes the order of the log, a count or a repair, nor the wear of a puppet that it didn't add or take out.

Calls and flags, which go by the planned frames, with no margin and no planned visit:
- A repair is called in the last break before the part would go over its allowance, and never within a shot or before one that's on set. Reaching the allowance exactly is fine.
- If the calls are followed, no part goes over its allowance in a coming shot, unless that's "Too long" for it.
- An unfinished shot is "Too long" for each part that couldn't stand it even when fresh, and a worn part is still called before it. The call sheet and the Visits sheet have just the Schedule's flags, in its order, so shots on set come first. They're above the calls or visits, on screen and in print, and each gives the shot, its frames, the puppet, the part and what it can stand.

Visits, each of which is one puppet's repairs in one break:
- If the visits are followed and no shot overruns the margin, no part goes over its allowance in a coming shot, unless that's "Too long" or "Tight" for it.
- No plan with fewer visits keeps every used part within its allowance, at that margin. A part is used if it has any wear by that break.
- A visit's repairs are saved all together or not at all, and only once.

## Other rules
People and names:
- From the top, the roles are admin, producer, workshop and animator. A producer can invite or disable animators and workshop people. Only an admin invites producers and admins, or changes the role of someone who has joined.
- Shot numbers, puppets' names, and the names of one puppet's parts are unique, whatever their case.

Parts and repairs:
- A part begins with its earlier wear, plus any shots that were logged for its puppet before the part was listed. A newly fitted part is made fresh by recording a repair.
- A repair makes a part fresh. A fresh part gets no call, and no repair can be recorded for it.
- The workshop says which break a repair was made in, so one that's recorded late doesn't clear the shots since. It has to be later than the part's last repair. One that's recorded while the puppet is on set counts as made before that shot.
- Taking back a repair brings back the wear that it cleared. Removing a part removes its repairs.
- A part with nothing left and no coming shot is listed on the call sheet as worn out. If its puppet is on set, it waits for that shot.

Starting and logging:
- Starting a shot is optional. Any shot can be started or logged out of order, and wear is never a reason to refuse its frames.
- An animator can start a shot that a part won't last as planned, once they've been warned. It's then flagged "At risk".
- A shot isn't started, logged or added to if its puppets have changed since the animator saw it. They're told, and can try again.
- A shot on set is projected before all the coming ones. It can't be moved, removed or given other puppets. If it's put back, it returns to its place in the running order.
- An animator who logs a shot again replaces their own count, with any frames that they added. Once a producer has settled it, no more counts are taken.
- At every width, a shot's warnings are above its log form: the repairs that are called before it, the visits that are planned just before it, "Too long", "At risk", "Tight", and that its counts differ.

Adding frames:
- Extra frames go on top of the count that the shot uses, and the sum is saved as the adder's own count, so the counts may then differ. They're part of the shot, and a repair that's then recorded after it clears them too.
- They're refused if the shot is unfinished or settled, or if a part in it has been repaired in any break since. Nothing is saved, and the form says why, even if it was open before that. After a repair, it says to log them as a new shot, or in the whole count if they came before it.
- Unless the adder's own count equals the one that's used, they have to say that the frames aren't in that count yet. If it changes, they're asked again.

Correcting and reopening:
- A correction has the same checks as an edit of a coming shot, and can add a puppet that's on set. The shot keeps its planned frames and the time that it was logged.
- A puppet that's taken out of a finished shot loses that wear, and one that's added takes it at the shot's place in the log. A repair stays straight after the shot that it was recorded after, and is listed so, even if its puppet is taken out of that shot.
- A correction is refused if the shot was reopened while its form was open, even if it has been logged again since.
- A reopened shot loses its counts and returns to the running order. When it's logged again, it counts as filmed after every repair so far. A repair that was recorded after it is then listed after the puppet's shot before.

The margin and the visits:
- The studio has one margin, a whole percentage from 0 to 100, which begins at 0. For visits, each unfinished shot, even one on set, counts as its planned frames plus the margin, rounded up shot by shot.
- Each puppet is planned by itself, from today's wear: first its shot on set, with no visit before it, and then its coming shots in order.
- The first visit is before the first coming shot that a used part wouldn't last. Each later one is before the first shot that a used part wouldn't last, even if every part had been repaired at the visit before.
- A visit lists just the used parts that wouldn't otherwise last until the next visit or, failing one, through the remaining shots. One is "Due" if it wouldn't last the very next shot, and otherwise "Early".
- The Visits sheet is ordered by break, and then by the puppet's name. As it compares the visits with the calls, it counts a puppet once in each break. A worn-out part with no coming shot has no break, so it counts for neither.
- If the margin isn't 0, the next visit on a puppet's screen gives it, and says that the parts' cards don't allow for it.
- If the margin isn't 0, a coming shot's screen shows each visit that's planned just before it, with its puppet and parts. It marks the early ones, and says that it allows for the margin. A part that's also called there is shown in both.
- A visit can be recorded for any puppet that has a used part, even if none is planned. The form offers the parts that have wear today, and those of the next visit begin ticked.
- A visit has one note and one break, the latest by default. Each ticked part gets an ordinary repair there, which can be taken back alone.
- A visit is refused if nothing is ticked, or if any ticked part can't be repaired in that break. The form names each such part, and says why.
