# Notes

## Open questions
- **Two animators give different counts for one shot. Which is right?** The brief only says that it counts once. Here the higher counts until a producer settles it, since an early repair costs less than a joint that snaps.
- **Is a worn part repaired before a shot that's too long anyway?** Here it is, to give it the best chance, and the shot is flagged as well.
- **Does a puppet move in every frame of its shots?** Here it does, and so does each of its parts. One that stands still for half a shot is called in early.
- **In what order were the shots filmed?** Here, in the order that they were first logged. A shot that's logged after a repair was recorded counts against the fresh part.

## Rules that always hold
Who may do what:
- Only people who were invited can sign in, and a visitor sees nothing of the film.
- Everyone in the crew sees all the puppets, shots, counts and repairs. Only producers and admins see email addresses.
- Only the workshop lists puppets and parts, and records or takes back repairs.
- Only a producer adds, edits, orders or removes shots, settles a count, or reopens a finished shot.
- Only an animator starts a shot or logs its frames, and never in someone else's name.
- An admin may do all of these jobs.

Wear and repairs:
- A part's wear is the logged frames of its puppet's shots since the part's last repair.
- A shot's wear counts once, however many animators log it, and however often.
- A repair is called in the last break before the part would go over its allowance. Reaching the allowance exactly is fine.
- No repair is called within a shot, or before one that's already on set.
- A shot that's too long even for a fresh part is flagged. In every other coming shot, no part goes over its allowance if the calls are followed.
- A puppet is on one set at a time.
- A finished shot can't be edited or removed, and a puppet that's in a shot can't be removed.

## Other rules
- Frames are whole numbers from 1 to 1,000,000.
