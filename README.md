# Puppet Repair Calls

This is a web app for a stop-motion studio, whose puppets' wire joints tire as they're moved. It counts the frames on each part of each puppet, and calls its repair in the last break between shots before it would give out. If even a fresh part couldn't stand a shot, it flags the shot as "Too long".

Everyone signs in, and has one of four roles:
- **The workshop** lists the puppets and their parts, works from a sheet of repairs that can be printed, and records each one.
- **Producers** add the shots and drag them into order, settle counts that differ, correct finished shots, and invite the crew.
- **Animators** take a shot on set, are warned if a part won't last it, and log its actual frames.
- **Admins** can do all of that, and give roles. Any admin can demote or disable another.

## Starting it
You need no mail relay for this. Put in your own address, and in place of the `…` a password of at least 8 characters that isn't a common one.

    stet build
    SMTP=log ADMIN_EMAIL=you@example.com ADMIN_PASSWORD='…' tmp/main

Open http://127.0.0.1:8080, and sign in with that address and password. You now have an empty studio, ready for [a first repair](#a-first-repair). The server keeps its data in the folder data/.

### Inviting the crew
Invite each person from People, with their role. With `SMTP=log`, no mail is sent. The page says so, and never shows a link. Each invitation's link appears in the server's log instead, which is what it prints in the terminal where you started it (its standard error). Look for two lines that end like these:

    mail: not sent, to "animator@example.com": "You're invited"
    mail:   "http://127.0.0.1:8080/reset#…"

1. Copy the whole link, without its quotes, and give it privately to the person whose address is on the line above it.
2. They open it in a browser on this machine, choose a password, and sign in with their address and that password. The link works once, within a week. If it's lost or has expired, invite them again.
3. Someone who forgets their password asks for a link under "Forgot your password?". It appears in the same log, as "Reset your password". Hand it over in the same way. It works once, within an hour.

**Whoever reads the log can use these links,** and so choose that person's password and sign in as them. They can also ask for a link to anyone's account, even an admin's. So keep the terminal, and any copy of the log, from everyone you wouldn't make an admin.

Started like this, the server serves only this machine, and `SMTP=log` doesn't work on one that other machines can reach. For the crew to use their own computers or phones, you need a mail relay, as in "Putting it online".

Without `SMTP`, the server starts, but nobody can be invited or reset a password. Until it has been given an admin, nobody can sign in.

## A first repair
An admin can do every job, so you can follow this by yourself in the empty studio.

1. **List a puppet.** Open Puppets, press "New puppet", enter `Fox` as its name, and press "Add puppet".
2. **Give it a part.** Enter `Tail` under "New part" and `600` under "Frames it can stand", and press "Add part".
3. **Plan two shots.** Open Schedule, and press "New shot". Enter `010` as its number and `400` as its planned frames, pick Fox under "Puppets in the shot", and press "Add shot". Add `020` in the same way, with `300` frames and Fox.
4. **See the repair that's called.** The two shots would put 700 frames on the Tail, so the Schedule says "Repair before 020". Open Repairs, which is the workshop's call sheet. It says that the Tail has to wait until "After 010".
5. **Log the first shot.** Open Schedule, and then shot 010. Say that it ran a little long, so enter `420` under "Actual frames", and press "Log frames".
6. **Record the repair.** Open Repairs again. The Tail is at 420 / 600, and is "Free now". Press "Record", leave the break as "After shot 010, so it's fresh", and press "Record repair".

The call sheet now says "No repairs are called", and under Puppets the Tail is back at 0 / 600.

## As the film goes on
**Visits gather repairs.** The Visits sheet puts each puppet's repairs into as few breaks as it can. A producer can set a margin there, for shots that overrun. The margin changes only the visits, and which shots are "Tight", which means that a fresh part stands them as planned, but not with the margin. The calls never allow for an overrun, so they can be fewer than the visits.

**A count can be put right.** On a finished shot, "Log frames" takes its whole count, and "Add frames" takes just the extra ones and does the sum. If two animators' counts differ, the highest is used until a producer settles it. Frames can't be added once a part in the shot has been repaired, since they wouldn't wear the fresh part, so log those as a new shot.

**When someone leaves,** disable them in People, which withdraws the unused invitations that they sent. If they were an admin, check everyone's role too. A role that they gave stands, even to someone else's invitee who hasn't joined yet.

[NOTES.md](NOTES.md) has the rest of the rules.

## Limits
- **One server holds one film.** A finished shot can't be removed, and its number stays taken, so give the next film a server and a data folder of its own.
- **The app goes by the order of the log,** and not by when the filming happened. That can leave a part with too little wear, so log each shot and record each repair as it's done.
  - Shots can be logged out of order. Say that a part is repaired between 020 and 030, but 030 is logged before 020. Recording the repair after 020 then clears the wear of 030 too.
  - Frames can be added before a late repair is recorded. They count as filmed with their shot, so the repair clears them, even if they were filmed on the fresh part. Nor does raising a shot's whole count wear a part that has been repaired since.
- **It only knows what it's told.** A shot that's put back in the schedule adds no wear, and frames that were thrown away count only if an animator includes them. Anyone who adds to someone else's count ticks a box to say that their frames aren't in it, and the app takes their word.
- **The forecasts assume that the coming shots are filmed in running order.** The calls also assume that none runs over its planned frames.
- **Frames are whole numbers from 1 to 1,000,000,** even with added frames. A part's earlier wear may also be 0.
- **Without a mail relay, it serves only the machine that it runs on.**
- **An invitation from an early release may not be withdrawn with its sender,** since that release didn't save who sent it. For a week after upgrading from one, check who is marked "Invited" in People when someone leaves.
- **Stet's pages are experimental,** and `stet doc KNOWN.pages` lists their known bugs.

## What's proved and what's only tested
A proof covers every input, and a test covers only those that it tries. In short, the server's wear, calls, flags and visits are proved, and so is who may change what. Signing in and everything on the page are only tested.

The proofs go from the request that the server gets to the answer that it works out, within the limits above. They take Stet's store at its word, and say nothing of a call that panics. Those about changes don't cover rows that an earlier release saved.

### Proved
**Wear and calls**
- A part's wear is the frames of its puppet's finished shots since its latest repair, plus its earlier wear if it has had none. Each shot counts once, at its settled count or else its highest.
- A used part's repair is called in the last break before it would go over its allowance, and in no other. None is called before a shot that's on set, or is "Free now" while its puppet is on set.
- An unfinished shot is "Too long" just when a fresh part couldn't stand it. In every other coming shot, the part stays within its allowance, if the calls are followed and no shot overruns.
- The Schedule, the call sheet and the screens of shots and puppets are given those figures, and both sheets are given just those flags. Nobody in the crew is refused them, unless they ask for a shot or a puppet that has gone.

**Visits**
- If a puppet's visits are followed and no shot overruns the margin, no part goes over its allowance in a coming shot, unless that's "Too long" or "Tight" for it. The right shots are marked "Tight".
- No plan with fewer visits keeps every used part within its allowance.
- The Visits sheet is given every visit in each puppet's plan. Each is before one of its coming shots, and none is "Free now" while it's on set.

**Logging shots**
- A shot is only started, logged or added to with the puppets that its animator saw. It only starts with no warning if every part would last its planned frames.
- A count is saved as its animator's only one, and changes no other shot. It lowers nobody's count but their own, and that only if the request names it.
- Added frames raise the shot's count, and the wear of each part in it, by just that many. No other shot or wear changes, and nor does anyone else's count.
- An animator's frames are never refused because a part is worn, and a refusal changes nothing. A valid number is accepted unless the shot has gone, the sum would pass 1,000,000, or a rule in NOTES.md refuses it.

**Putting things right, and recording repairs**
- A settled shot counts at the producer's number. Editing or moving a shot never changes which shots are on set or finished, or their counts.
- A correction changes one finished shot's number, title and puppets, and nothing else. The shot's wear follows its puppets, except in parts that were repaired after it.
- A recorded repair leaves its part with the wear of just the shots that were first logged after its break. It never clears one that's first logged after it was recorded.
- A recorded visit gives each ticked part one repair and changes nothing else, and one that's refused changes nothing.

**Every change that the server can make**
- Only the workshop changes puppets, parts and repairs. Only a producer plans, corrects, settles or reopens a shot, or sets the margin. Only an animator starts or logs a shot, and only the one who started it, or a producer, puts it back. An admin counts as any role.
- Nobody starts, logs or invites in someone else's name, and only a producer or an admin sets someone else's name.
- No animator gets two counts of a shot, and a settled shot takes no more. Only reopening it removes someone else's.
- A shot on set isn't removed or given other puppets. A finished one isn't removed, and keeps its planned frames and its place in the log.

### Checked as it runs
The store checks on every change that names are unique, that a puppet is on one set at a time, and that no row points at one that has gone. The proofs of the forecasts rely on the last two. Those of logging rely on a check, as a count is looked up, that the shot has only one for each animator.

### Only tested
- **Everything on the page is only tested.** That includes showing the server's answers, keeping a typed puppet, asking before a count is lowered, and having a shot's warnings above its log form.
- **So are the details of each answer,** most of them against a plain model of a studio that keeps a paper diary:
  - Lists are in the right order and have nothing twice, with the right names, shot numbers and counts.
  - The calls are as few as they can be, each call or visit waits for the right shot, and worn-out parts are listed.
  - The Visits sheet has no extra visit or part, and puts each in the break that NOTES.md gives, as "Due" or "Early". The screens of a puppet and a shot show the right ones.
  - The workshop is offered the right parts and breaks, a repair changes no other part, and the lists of finished shots and past repairs are right.
  - Other valid requests are accepted, and the rest are refused with the right reason.
- **So is saving under stress.** A change is saved once and as it was asked, even when two people act at once, a reply is lost or the server crashes.
- **So are accounts and privacy.** Visitors see nothing of the film, and only producers and admins see email addresses. A leaver's invitations stop working, though picking them out is proved. A server with a mail relay prints no password link.
- **So are the instructions above.** Tests follow "Starting it" and "A first repair".

## Working on it
`stet test` runs the tests, which need Node 22.15 or later and Chromium, and `stet prove` checks the proofs. [AGENTS.md](AGENTS.md) says what a change has to do.

The server is in src/, and the page is in site/src/. Begin with three small files in src/: `shot_log.stet` counts a shot once, `wear.stet` adds up a part's wear, and `planner.stet` places its repairs and says what's too long. `forecast.stet` feeds them the saved rows, and `visits.stet` feeds its forecasts to `visit_planner.stet`. The files that end in `_spec.stet` say what the answers have to be. `state.stet` has the rules for every change, and `access.stet` says who may do what.

The page uses Stet's look, sortable, data_table, MultiSelect, dialog, menus, toasts, tooltips and icons. The wear charts are drawn by hand, since there's no part for charts. The call sheet doesn't use data_table's groups, since it's a list of cards whose order is the schedule's and mustn't be sorted. Nor does the Visits sheet, for the same reason. A visit's form has plain checkboxes and not MultiSelect, so that every used part shows with its wear. Tabs were left out because each screen has an address, and the Schedule's calls and visits are two views of one list, which use the look's segmented buttons.

## Putting it online
For a hosting service, run `stet release --verify --target x86_64-linux-gnu` and then `stet deploy docker`, which adds a Dockerfile and out/backup. Ship everything in out/, and give it these settings. `stet doc DEPLOY BACKUPS` has the rest.
- HOST=0.0.0.0 serves other machines, and PORT is 8080 by default. HOSTS lists the names that people call it by, separated by commas, such as notes.example.com or a router's nas.lan or nas.fritz.box. The server refuses any other, apart from an address or a local name such as localhost.
- STET_BEHIND_PROXY=https says that a proxy in front of it handles TLS. With no proxy, as on a local network, set it to `none`. Passwords and cookies then travel unencrypted.
- DATA is the folder that it saves in, which has to be on a disk that lasts. After the first start, set DATA_THERE=1, so that it won't start empty if that disk is missing. Back it up with `out/backup --from FOLDER --to NEW_FOLDER`, and never with cp.
- ADMIN_EMAIL and ADMIN_PASSWORD add an admin. Use an address that's yours, since its mail can reset the password. If no admin can sign in, a new address adds another.
- SMTP is the mail relay's HOST:PORT, and SMTP_LOGIN is user:password@HOST if it needs a login. MAIL_FROM is the sender's address, and SITE_URL is where a mail's links lead. Nobody can be invited or reset a password until SMTP, MAIL_FROM and SITE_URL are all set, and `SMTP=log` won't do here.
