# Council Seats and Vacancies

A web app for electing a volunteer project's steering council. Members rank the candidates, and the seats are filled one at a time by instant runoff, skipping anyone whose employer has reached the cap. Employers that a secretary has linked share one cap, as a group. When a member resigns, the same ballots fill the seat, and a takeover and the resignations that it forces are recorded as one step. An employer that changes its name, or was mistyped, is renamed in one go. Everyone with an account can read each round, and a voter can follow their own ballot through them.

NOTES.md has the rules, who may do what, and the questions that the brief left open.

## Starting it
It's written in Stet. Its tests and `stet run --watch` need Node 22.15 or later, and the scripts in test/ need Python 3.

    ADMIN_EMAIL=you@example.com ADMIN_PASSWORD=a-long-password stet run --watch
    stet prove && stet test --scripts

Open http://127.0.0.1:8081 and sign in as that admin. Under People, invite the members, or give a vote to those who have signed up. `stet run` prints the mail that it would send. Then start an election, list its candidates, link any related employers and open the vote. After that, Record changes is on the Candidates screen, and on the Council screen once it's counted. To rename an employer, press the pencil beside it under Employers, in the draft or on the Candidates screen.

## What's proved
For any ballots and candidates (share/runoff.stet, share/council.stet and share/groups.stet):
- In every round, the counted ballots and those with no choices left add up to the ballots that the count was given. Each ballot counts for its highest choice who is still running.
- It takes more than half of the counted ballots to win. Until someone has that, one candidate with the fewest votes is dropped in each round.
- A tie for last place goes against whoever was behind in the latest round that tells them apart, and then against whoever was drawn last. The reason that's saved for each drop is the true one.
- Empty seats are filled lowest first, and each winner is seated before the next count starts.
- A count skips just those who are seated, have stepped down, or work in a group that's at the cap, and saves the true reason for each. A group's name is its top owner's, as a link spells it.
- Where the links have no loop, an employer is always in its owner's group, and each employer that has no owner heads a group of its own.

For every call that saves a change, including any that's added later (src/state.stet). These are checked again on each save:
- Nobody loses their seat unless their own resignation is recorded, and nobody takes one without a recorded count that names them as its winner. Nobody who has stepped down is seated again.
- No group goes over the cap, by the jobs and links that have been recorded, and no seat has two holders. The cap goes by the same names of employers that people read, beside candidates and in links.
- An employer has one owner at most, and the links have no loop.
- A name that the record shows was renamed away, and that no candidate or link has, only comes back once an employer is renamed to it.
- Each saved round adds up to the number of the election's saved ballots, and nothing is counted before the close.
- Each account has one ballot in an election, which only it can change, and only while it's a member's. No ballot changes once the vote is counted, while the server's clock is past the deadline, or once the server has marked the deadline as passed, whatever its clock then says.
- A counted vote never reopens, and a deadline can't be moved while the clock is past it or once it's marked. It's only marked when the clock has reached it, and the mark is never taken off.
- Only a secretary changes an election, apart from the server making that mark. Once it opens, its seats, cap, list of candidates and lot are fixed, and its record only grows.
- An election opens with nothing decided. After that, each close, move of the deadline, change of employer, change of owner, rename of an employer, withdrawal and resignation is on the record. Each entry is true of its change, and has its time and its secretary's account.
- Each new entry is saved with the names that its people have at that moment. An entry that someone gained or lost a vote is only added while the election takes ballots, and is right about whether they now have one.
- No account takes a name that matches another's. Accounts that already shared one may keep it.

These are proved for every such call too, but aren't checked again, since that would mean reading the ballots (src/ballots.stet and src/saved_counts.stet):
- Every saved ballot ranks one or more of its election's candidates, each once.
- Every count that's saved is the count of all of that election's saved ballots, by the rules above, and the council is just as those counts leave it.
- Once the ballots are counted, a seat is only ever saved as empty if no ballot ranks anyone who could take it.

For the calls that exist today:
- A member's valid ballot isn't refused while voting is open, unless they've changed it on another device. It's saved just as they ranked it, and is sent back to them so.
- A secretary isn't refused when they close the vote, or record that a member has resigned or that a candidate with no seat has withdrawn, unless their page is out of date. It's that person who steps down.
- Nor is a secretary refused when a member resigns so that another member, from outside the leaver's group, can join the leaver's employer. The recount then counts the newcomer at that employer.
- When changes are recorded together, every one of them is made, and each candidate and link that they change was as the page showed. Every member whose resignation wasn't asked for keeps their seat (src/steps.stet).
- The check for an old name refuses just those that were renamed away, haven't been renamed to since, and aren't in the election (src/old_names.stet). It lets through any word that means no employer. What the refusal says is only tested.
- The same changes, in any order, leave the same council for the recount (src/changes.stet).
- Renaming an employer gives the new name to all of its candidates and links. No other candidate changes employer, and no link is added (src/renames.stet).
- If another employer already has that name, the two become one. A link between them goes, and if they had the same owner, one link stands for both. No other link is lost.
- A rename takes away nobody's seat, and changes no ballot and no other election. It adds one entry after opening, and none to a draft (src/renaming.stet).
- The vote opens with the seats, the cap, the candidates and the links that the page showed.
- When a change of role, an invitation, its withdrawal, a disabling or an enabling gives someone a vote or takes it away, each election that's taking ballots gets one entry that says so, and no other election changes. If it does neither, none does (src/roll.stet).
- A change of role from the list of people only succeeds if the person still has the role that the page showed. Disabling, enabling and withdrawing an invitation have no such check.
- An account's name of up to 100 characters is refused just if it's taken, counts as blank, or is new and sets the direction of text. A respelling of the account's own doesn't count as taken. That joining, inviting and renaming all use this check is only tested.
- The record's entries read the same whether or not a member has voted, apart from the counts in them.
- No query about elections, and no refusal of a ballot, depends on what another member's ballot says, except through the counts that have been saved (src/secrecy.stet).
- To anyone below a secretary, each query about a draft answers as if there were no such election, and the list has no drafts.

The compiler also checks that just two functions can look inside a saved ballot as the server runs: the one that shows a member their own, and the one that counts. Only `cast` can make one. And only the function that records a gained or lost vote can set a role, or disable, enable or remove an account.

## Where the proofs stop
- They take Stet's store and sign-in on trust, including who the caller is, and that a change is saved whole or not at all. They say nothing of a call that panics, or of how long a reply takes.
- They take the server's clock on trust too. That the server does mark each deadline that passes is only tested, against generated waits, changes of the clock and restarts.
- "What the page showed" is what the page's call says that it showed.
- They cover this build's changes, starting from an empty store. Of the rows that another release saved, a start checks only `State.invariants`: the cap and the names that it goes by, the links, the seats, each round's total, and that nothing was decided early.
- That a ballot is saved as it was sent is proved of today's call, `cast`, and not of any that's added later. A new query isn't proved to keep secrets until it's listed in src/secrecy.stet.

## What's checked or only tested
- Which spellings are the same name, mean no employer or count as blank is only tested, and so is which characters set the direction of text. A few invisible characters don't count as blank (REVIEWS.md).
- These are only tested too:
  - That the lot is random, and the limits on candidates and links.
  - When a step, a link, a rename, a change of employer or a move of the deadline is accepted, and who is named as over the cap.
  - That two employers only become one if the page knew of both, which of an old name's spellings goes on the record, and that a draft's link is saved as it was entered.
  - When a change of role is accepted, the check on inviting someone again, a new admin's name, and that the record is sent with the names that were saved.
- src/model.tests compares generated elections with the same ones on paper, and sends each step's changes in the other order.
- The claims about the roll share the code's definition of having a vote. src/roll_model.tests has its own, and checks the records' words against it for generated changes to accounts.
- test/upgrade.py starts the server on an earlier release's data, in which two accounts share a name. test/upgrade_to_groups.py does so on the last release that had no links, and test/upgrade_old_name.py on the last that left an old name free.
- That only a secretary sets someone else's name is checked on each save.
- That the other calls give away no ballot or draft, and that none gives away an email address, is tested by playing a scene twice with different secrets.
- Nothing about the page is proved, including the words that it gives for a drop or a skip, the similar names that it points out, and its warning that two employers will become one. Its tests read those and the figures back, check the words for generated ties, and cover stale screens, lost replies, races and restarts. They also generate the order in which Record changes is filled in, what a member does on two devices, and presses on seven sizes of screen, to see that the warning about an uncast ranking is in view. That's in Chromium, and not on a real phone.

## What it doesn't do
- Ballots aren't anonymous to whoever runs the server, since each is saved with its member's id. And if very few people vote, the rounds can show how they voted.
- It trusts the secretary about who is a member, where candidates work, who owns whom and who has resigned. Any admin can demote or disable the other admins.
- An admin who is added by the server's settings gains a vote with no entry on the record. Nor does the record have the changes to the roll that an earlier release made, and that release's entries show whatever their secretary is now called.
- A name is shown as it was typed, even if it's an email address. One that its holder has left is free for someone else, and look-alike names are only caught as far as employers' are.
- It matches an employer's name whatever its capitals, spacing and punctuation, but not with an accent left off, nor every look-alike. A secretary who writes Telefonica for Telefónica, or lBM for IBM, makes a second employer, and isn't warned. Only secretaries are shown similar names, and links aren't carried from one election to the next.
- A rename in a draft isn't on the record, so it leaves the old name free. Entering that name later, even after opening, makes a new employer with its own cap. An old name that an earlier release let back in keeps its own cap too, until a secretary renames or links it.
- A rename that makes two employers one can only be undone by moving their candidates and links one by one.
- It can only keep voting closed once it has saved that the deadline passed. That's at the deadline, or within about 2 seconds if the clock jumps past it. If the server is down then, it's when it next starts, and if its disk is failing, within a minute of that being mended. A clock that's set back before then leaves voting open until the deadline comes again.
- A clock that's wrongly ahead of a deadline closes that vote for good, even if it's then put right.
- A ranking that isn't cast is lost with its tab. The page asks first, but a phone may not.
- It sends no mail about an election, so announce the vote yourselves.

## The code
- share/ has the count, as plain functions. Start at runoff.stet, and then read council.stet and groups.stet. spelling.stet says which names match.
- src/ is the server. state.stet and election.stet have the data and its rules, saved_counts.stet ties the counts to the ballots, steps.stet and changes.stet record several changes as one, renaming.stet and renames.stet rename an employer, old_names.stet refuses the name that it had, roll.stet records who gains or loses a vote, voting.stet opens and closes the vote, and access.stet says who may see and do what.
- site/ is the page, which starts in site/src/app.stet. It uses Stet's look, data_table, sortable, combobox, dialog, menus, tabs, toasts and icons. An election's sections are links and not widgets/tabs, so that each has an address. The links are a plain list and not extra/tree_view, since each is read and changed by itself, and nothing is opened or selected. A new name for an employer is typed in a plain field and not a combobox, whose suggestions would cover the warning that two will become one. The bars are drawn by hand, since there's no part for charts.

## Putting it online
Stet's pages are experimental, and `stet doc KNOWN.pages` lists their known bugs.

Back up before you deploy, since earlier releases can't read the elections that this one saves. Over a release that saved version 1 or 2 of `Election`, the upgrade works out the employers' keys again. If that shows a council to be over its cap, the new release won't start until a resignation has been recorded on the old one. An employer that an earlier release saved as "Independent", "None", "Self-employed", "Freelance" or "N/A" keeps its cap until a secretary clears it, and can be renamed.

Each vote that's gained or lost saves every open election again, so invite a large membership before the vote opens. With the largest election, 4,000 such changes in a minute took 2.4 GB of disk until the store compacted it, within another minute. With the slowest links, which are one chain of 100 long names, each such change takes about 9 ms, a rename about 55 ms, and counting 25 seats about 0.4 s.

After you change a saved type, run `stet accept`. For a hosting service, run `stet release --verify --target x86_64-linux-gnu` and then `stet deploy docker`, which adds a Dockerfile and out/backup. Ship everything in out/, and give it these settings. `stet doc DEPLOY BACKUPS` has the rest.
- HOST=0.0.0.0 serves other machines, and PORT is 8080 by default. HOSTS lists the names that people call it by, separated by commas, such as notes.example.com or a router's nas.lan or nas.fritz.box. The server refuses any other, apart from an address or a local name such as localhost.
- STET_BEHIND_PROXY=https says that a proxy in front of it handles TLS. With no proxy, as on a local network, set it to `none`. Passwords and cookies then travel unencrypted.
- DATA is the folder that it saves in, which has to be on a disk that lasts. After the first start, set DATA_THERE=1, so that it won't start empty if that disk is missing. Back it up with `out/backup --from FOLDER --to NEW_FOLDER`, and never with cp.
- ADMIN_EMAIL and ADMIN_PASSWORD add an admin. Use an address that's yours, since its mail can reset the password. If no admin can sign in, a new address adds another.
- SMTP is the mail relay's HOST:PORT, and SMTP_LOGIN is user:password@HOST if it needs a login. MAIL_FROM is the sender's address, and SITE_URL is where a mail's links lead.
