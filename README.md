# Puppet Repair Calls

A planner for a stop-motion studio. It counts the frames on each part of each puppet, and calls its repair in the last break before it would give out. Beside those calls it plans workshop visits, which gather a puppet's repairs into as few breaks as they can be, with a margin for shots that overrun.

- **The workshop** lists puppets and parts, works from a sheet of calls or of visits, both of which print and name any shot that's too long for a part, and records a repair or a whole visit.
- **Producers** drag the coming shots into order and see the calls or the visits move, set the margin on the Visits sheet, settle counts that differ, correct finished shots, and invite the crew.
- **Animators** take a shot on set, are warned if a part won't last it, log its actual frames, and add any that are filmed afterwards.
- **Admins** can do all of that, and give roles. Any admin can demote or disable another.

The margin only changes the visits, and which shots are "Tight": those that a fresh part stands as planned, but not with the margin. The calls never allow for an overrun, so with a margin they can be fewer than the visits. A coming shot's screen then shows the visits before it as well as the calls.

On a finished shot, "Log frames" takes its whole count, and "Add frames" takes just the extra ones and does the sum. An animator is asked before a whole count lowers their own. So that two animators don't add the same frames, anyone who adds to someone else's count first ticks a box to say that theirs aren't in it. The app takes their word for that. Once a part in the shot has been repaired, frames can't be added, since they wouldn't wear the fresh part. Log them as a new shot instead.

A shot that's put back adds no wear. Frames that were filmed and thrown away count only once an animator includes them in the shot's count.

Disabling someone, or giving them a lower role, withdraws every unused invitation that they sent. But an invitation from a release that didn't save its sender lasts out its week. So for a week after upgrading from one, also check who is marked "Invited" in People, and withdraw any that a leaver may have sent.

When an admin leaves, check everyone's role in People. A role that they gave stands, even to someone who was invited by another person and hasn't joined yet.

## Starting it
You need no mail relay for this. Put in your own address, and in place of the `…` a password of at least 8 characters that isn't a common one.

    stet build
    SMTP=log ADMIN_EMAIL=you@example.com ADMIN_PASSWORD='…' tmp/main

Open http://127.0.0.1:8080, sign in with that address and password, and invite the crew from People.

With `SMTP=log`, no mail is sent. The page says so, and never shows a link. Each invitation's link appears in the server's log instead, which is what it prints in the terminal where you started it (its standard error). Look for two lines that end like these:

    mail: not sent, to "animator@example.com": "You're invited"
    mail:   "http://127.0.0.1:8080/reset#…"

1. Copy the whole link, without its quotes, and give it privately to the person whose address is on the line above it.
2. They open it in a browser on this machine, choose a password, and sign in with their address and that password. The link works once, within a week. If it's lost or has expired, invite them again.
3. Someone who forgets their password asks for a link under "Forgot your password?". It appears in the same log, as "Reset your password". Hand it over in the same way. It works once, within an hour.

**Whoever reads the log can use these links,** and so choose that person's password and sign in as them. They can also ask for a link to anyone's account, even an admin's. So keep the terminal, and any copy of the log, from everyone you wouldn't make an admin.

Started like this, the server serves only this machine, and `SMTP=log` doesn't work on one that other machines can reach. For the crew to use their own computers or phones, you need a mail relay, as in "Putting it online".

Without `SMTP`, the server starts, but nobody can be invited or reset a password. Until it has been given an admin, nobody can sign in.

## Testing it
`stet test` runs the tests, which need Node 22.15 or later and Chromium, and `stet prove` checks the proofs. After a change to "Starting it" or to the mail settings, also run `slow/starting_it.sh`, which follows those instructions on what `stet build` makes.

## Reading it
[NOTES.md](NOTES.md) has the rules and the open questions. The heart is three small files in src/: `shot_log.stet` counts a shot once, `wear.stet` adds up a part's wear, and `planner.stet` places its repairs. `forecast.stet` feeds them the saved rows, `forecast_spec.stet` says what its answers have to be, `state.stet` has the rules for every change, and `access.stet` says who may do what. `visit_planner.stet` places a puppet's visits, `visits.stet` feeds it the forecasts, and `visit_spec.stet` says what a plan has to do. `long_shots.stet` finds the "Too long" flags for the workshop's sheets. The page is in site/src/.

## What's proved
Two things go for all of these rules. The app only knows what it's told, so finished shots count as filmed in the order that they were first logged, and added frames count as filmed with their shot, even if they came later. And the forecasts assume that the coming shots are filmed in running order.

Wear and calls:
- A part's wear is the frames of its puppet's finished shots since its latest repair. If it has had no repair, it's all of those frames plus its earlier wear.
- Each shot counts once, at its settled count or else its highest.
- A part's forecast begins with its puppet's shot on set, with no repair before that. It then goes through that puppet's coming shots, once each and in running order.
- A used part's repair is called in the last break before it would go over its allowance, and in no other.
- A shot is flagged as too long just when a fresh part couldn't stand it. In every other coming shot, the part stays within its allowance, if the calls are followed and no shot runs over its planned frames.

Visits, for which each unfinished shot counts as its planned frames plus the margin, rounded up:
- If a puppet's planned visits are followed and no shot overruns the margin, no part goes over its allowance in a coming shot, unless that shot is too long or tight for it.
- No plan with fewer visits keeps every used part within its allowance.
- Each visit is before one of the puppet's coming shots, and none is "Free now" while the puppet is on set.

What the server gives each screen:
- The call sheet has each repair that's called, in its own break, and no other. None is before a shot that's on set or finished, or is "Free now" while its puppet is on set.
- The Visits sheet has all the visits of each puppet's plan, and a puppet's screen has one of them, if there are any. That the sheet has no extra visits, and that the puppet's screen has the earliest, is only tested.
- Both of those sheets are given a "Too long" flag for each shot that's coming or on set, and each part in it that couldn't stand its planned frames when fresh. They're given no other, and each has the part's own name and allowance.
- The running order has each unfinished shot once, in order, with just the parts that are repaired before it or go over their allowance in it.
- A shot's screen has each part's forecast for that shot, and a puppet's screen has the forecast of each of its parts. The list of puppets has each part's name, wear and next repair.
- In the running order and on its own screen, a shot is tight for just the parts that stand it as planned, but not with the margin.
- Nobody in the crew is refused any of those, unless they ask for a shot or a puppet that isn't there.

Starting, logging and adding frames:
- A shot only starts with the puppets that its animator saw. It only starts with no warning if every part in it would last its planned frames, as they're worn today. That doesn't allow for the margin.
- An animator's count is only refused if the shot has gone, has been settled, or has other puppets than they saw, or if it's lower than their own count and doesn't name that as the one it replaces. A refusal changes nothing. Otherwise it's saved as their only count of that shot, and no other shot changes. Logging the number that already counts leaves that number as it is.
- Logging never lowers or removes anyone's count, except the animator's own when the request names it. That the page asks them first is only tested.
- Added frames raise the shot's count by just that many, and the sum is saved as the adder's only count. Each part of each puppet in the shot gains that much wear. No other wear, count or shot changes, and a refusal changes nothing.
- An animator's added frames, if they're a valid number, are refused in just these cases:
  - The shot has gone, is unfinished or settled, or has other puppets than they saw.
  - The sum would pass 1,000,000.
  - A part in the shot has a repair recorded after it.
  - The count that's used is someone else's, and they haven't ticked that their frames aren't in it.

Settling, editing and correcting shots:
- A settled shot counts at the number that the producer gave.
- Editing or moving a shot never changes which shots are on set or finished, or their counts.
- Editing, moving, logging or settling a shot never changes the number, title, puppets or planned frames of a finished one.
- A correction changes one finished shot's number, title and puppets, and nothing else. A puppet that's added gains that shot's wear, and one that's taken out loses it, except in parts that were repaired after the shot. All other wear stays as it was.

Recording repairs:
- A recorded repair leaves its part with the wear of just the shots that were first logged after its break. That no other part changes is only tested.
- A repair never clears the wear of a shot that's first logged after the repair was recorded. That doesn't cover frames that are put into an older shot's count.
- A recorded visit gives each ticked part a repair in the chosen break, and changes nothing else. Those parts all belong to its puppet, and had no repair in that break. A visit that's refused changes nothing.

Who may change what, in every change that the server can make, where an admin counts as any role:
- Only the workshop changes puppets, parts and repairs. Only a producer plans, corrects, orders, settles or reopens a shot, or sets the margin. Only an animator starts or logs a shot, and never in someone else's name.
- Only a producer, or the animator who started it, puts a shot back. While it's on set, it can't be removed or given other puppets.
- Nobody adds, changes or removes someone else's count, except by reopening the shot. No animator gets two counts of one shot, and a settled shot takes no more.
- While a shot is finished, it can't be removed, and it keeps its planned frames and its place in the log. A change to its number, title or puppets changes nothing else about it, and no other shot, puppet, part or repair.
- Nobody can have someone else saved as an invitation's sender.

The proofs cover the server, from the request that it gets to the answer that it works out. They don't cover signing in, that a form sends what was typed in it, or that the page shows the answer. They take Stet's store at its word, and say nothing of a call that panics. The rules about changes don't cover rows that an earlier release saved.

## What's checked as it runs
The store checks on every change that names are unique, that a puppet is on one set at a time, that no row points at one that has gone, and that only a producer or an admin sets someone else's name. The forecasts rely on two of those, since they'd leave out a puppet's second shot on set, or a part whose puppet had gone.

## What's only tested
- That the other valid requests about shots, parts, repairs, visits and the margin are accepted, and the rest refused. `diary.tests` compares the server's answer to each, and then its wear, calls, visits and flags, with a plain model in `paper_diary.tests`.
- That no screen lists a part or a break twice, and the order of those. The call sheet's worn-out parts, and that they wait for a shot on set. How far off each break is, and which shot a repair waits for.
- The puppet's name beside a part or a shot, which parts a warning names, which breaks the workshop is offered, the counts on a finished shot's screen, the list of finished shots, and the list of past repairs with the shot that each followed.
- That the calls are as few as they can be.
- That each visit is in just the break that NOTES.md gives it, and lists no part that it needn't. Both are proved of the planner, but not of the sheet that's made from it.
- That the sheet has each visit once and in order. The shot number and the parts' names on a visit, a listed part's wear by then, "Due" and "Early", the shot that a visit waits for, and the comparison with the calls.
- That a shot's screen has just the visits that are planned before it, and none when the margin is 0.
- That the sheets' "Too long" flags match the Schedule's, once each and in its order, with the shot's number and frames.
- Which parts and breaks a visit's form offers, which begin ticked, and what it says when it's refused.
- That one press of "Add frames" adds them once, even if it's sent again. Who is shown the box to tick, and the reason that's given for a refusal.
- That each mutation saves what was asked, also when two people act at once, a reply is lost or the server crashes.
- That nobody joins by an invitation whose known sender has since been disabled or given a lower role. It's proved that both changes pick out just that person's unused invitations. Saving each sender and ending the links are only tested, against a plain model in `guest_list.tests`.
- That visitors see nothing of the film, and that only producers and admins see email addresses. The crew shares every other row, so no table is private.
- That the commands under "Starting it" are enough for someone of each role to be invited, sign in and reset their password.
- That a server with a mail relay prints no password link in its log, even when the relay fails or a mail setting is missing.
- Everything on the page. That includes keeping a typed puppet however a shot's form is sent, asking before a count is lowered, and having a shot's warnings above its log form at widths from 320 to 1,920 pixels.

## Parts of the page
It uses Stet's look, sortable, data_table, MultiSelect, dialog, menus, toasts, tooltips and icons. The wear charts are drawn by hand, since there's no part for charts. The call sheet doesn't use data_table's groups, since it's a list of cards whose order is the schedule's and mustn't be sorted. Nor does the Visits sheet, for the same reason. A visit's form has plain checkboxes and not MultiSelect, so that every used part shows with its wear. Tabs were left out because each screen has an address, and the Schedule's calls and visits are two views of one list, which use the look's segmented buttons.

## Putting it online
Stet's pages are experimental, and `stet doc KNOWN.pages` lists their known bugs.

For a hosting service, run `stet release --verify --target x86_64-linux-gnu` and then `stet deploy docker`, which adds a Dockerfile and out/backup. Ship everything in out/, and give it these settings. `stet doc DEPLOY BACKUPS` has the rest.
- HOST=0.0.0.0 serves other machines, and PORT is 8080 by default. HOSTS lists the names that people call it by, separated by commas, such as notes.example.com or a router's nas.lan or nas.fritz.box. The server refuses any other, apart from an address or a local name such as localhost.
- STET_BEHIND_PROXY=https says that a proxy in front of it handles TLS. With no proxy, as on a local network, set it to `none`. Passwords and cookies then travel unencrypted.
- DATA is the folder that it saves in, which has to be on a disk that lasts. After the first start, set DATA_THERE=1, so that it won't start empty if that disk is missing. Back it up with `out/backup --from FOLDER --to NEW_FOLDER`, and never with cp.
- ADMIN_EMAIL and ADMIN_PASSWORD add an admin. Use an address that's yours, since its mail can reset the password. If no admin can sign in, a new address adds another.
- SMTP is the mail relay's HOST:PORT, and SMTP_LOGIN is user:password@HOST if it needs a login. MAIL_FROM is the sender's address, and SITE_URL is where a mail's links lead. Nobody can be invited or reset a password until SMTP, MAIL_FROM and SITE_URL are all set, and `SMTP=log` won't do here.
