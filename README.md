# Council Seats and Vacancies

This is a web app for electing the steering council of a volunteer project, so that no one employer can control it. Members rank the candidates, and a cap limits how many seats go to the people of one employer. When a council member resigns, the same ballots fill the seat, so there's no second election. Everyone with an account can read each round of each count, and a voter can follow their own ballot through them.

The seats are filled one at a time, and each seat's count starts from all of the ballots. It skips anyone who is seated, has stepped down, or works for an employer that has reached the cap. Whoever has more than half of the ballots that still have a choice wins. Until someone does, the weakest candidate is dropped, and their ballots pass to their next choices. A tie for last goes against whoever was behind in the latest round that tells them apart, and otherwise against whoever comes last in a lot, which is drawn and published when voting opens. If no ballot ranks anyone who could take a seat, it stays empty.

Employers that have the same top owner share one cap with it, as a group, once a secretary has linked them. A candidate with no employer is independent, and has no cap.

## Who may do what
Each role may also do what the rows above it allow.

| Role | What they may do |
|-|-|
| Visitor | They can read how the count works, and create an account, which makes them an observer. |
| Observer | They can read each election that has opened, with its candidates, links, council, rounds and record. |
| Member | They can vote, read their own ballot, and see who voted once the count is done. |
| Secretary | They see drafts, run elections and record changes. They invite people, see their addresses, and give or take away a vote. |
| Admin | They appoint secretaries and admins. |

## Run an election
In this example, five people elect two of four candidates, and one winner then resigns. You need Stet, and Node 22.15 or later. Start the app from this folder:

    ADMIN_EMAIL=you@example.com ADMIN_PASSWORD=a-long-password stet run --watch

1. **Invite the members.** Open http://127.0.0.1:8081, and sign in with that address and password. Under People, press "Invite someone" for each of Kim, Lee, Max and Noor, as members, with addresses such as kim@example.com. The app prints each mail in your terminal. Open each mail's link in a private window, and choose a password.
2. **Make a draft.** Under Elections, press "New election". Give it a title, 2 seats and at most 1 seat for one employer, and press "Create draft". Add four candidates: Ada of Acme, Ben of Acme, Cleo of Birch, and Dev, whose employer you leave blank.
3. **Open the vote.** Press "Open voting", and then "Open the vote". The deadline is optional.
4. **Vote.** Each person in turn signs in, presses "Vote now", presses Rank beside each of their choices in order, and presses "Cast ballot".

   | Voter | Ranking |
   |-|-|
   | You | Ada, Ben, Cleo |
   | Kim | Ada, Ben, Cleo |
   | Lee | Cleo |
   | Max | Cleo |
   | Noor | Dev, Ada |

5. **Count.** As the admin, press "Close voting", and then "Close and count". If a deadline has already closed the vote, press "Count the ballots" instead. **Ada takes seat 1, and Cleo takes seat 2.**
6. **Fill a vacancy.** On Ada's seat, press Update, "Record resignation", and then "Record and recount". The page says **"Ben takes seat 1."**

The Rounds screen shows why. For seat 1, Ada and Cleo start with 2 votes, Dev with 1 and Ben with none. Ben is dropped, and then Dev, whose ballot passes to Ada, so she wins with 3 of 5. For seat 2, Ben is skipped because Acme is at the cap, and Cleo wins with 4 of 5. Ada's resignation frees Acme's place, and Ben wins the recount with 2 of 3, since Lee's and Max's ballots have no choices left. `stet test src/readme.tests` plays these steps in a browser, and checks these results.

A real election may need more. In a draft, "Add a link" says that one employer belongs to another. After opening, a candidate's Update menu records a withdrawal or a new employer, and "Record changes" saves several changes as one, such as a takeover and the resignation that it forces. The pencil beside an employer renames it. The Record screen shows who did each of these after opening, and when.

## What's proved
`stet prove` proves these five promises for every call that saves a change, including any that's added later. The first four are also checked on each save.

1. **A recount never unseats anyone.** A member only loses their seat when their own resignation is recorded.
2. **No employer or group goes over the cap,** by the jobs and links that have been recorded.
3. **Every saved round adds up.** The counted ballots and those with no choices left equal the election's saved ballots.
4. **Each account has one ballot in an election, which only it can change.** No ballot changes once the vote is counted, while the server's clock is past the deadline, or once the server has marked the deadline as passed.
5. **The seats follow from the ballots.** Every saved count is the count described above, of all of that election's saved ballots, and nobody takes a seat without winning one. After the count, a seat is only empty if no ballot ranks anyone who could take it.

It's proved for every such call, too, that only a secretary changes an election, apart from that mark, and that a counted vote never reopens. Once voting opens, the seats, the cap, the candidates and the lot are fixed, and the record only grows. Each count, move of the deadline, withdrawal, resignation, rename of an employer and change of employer or owner goes on that record, and each entry is true of its change. Links never form a loop, only a rename brings back a name that the record shows was renamed away, and no account takes a name that matches another's.

These promises are proved only for the calls that exist today:
- No query about elections, and no refusal of a ballot, depends on what another member's ballot says, except through the saved counts. Below a secretary, each query about a draft answers as if there were no such election.
- A member's valid ballot isn't refused while voting is open, unless they've changed it on another device, and it's saved just as they sent it.
- A secretary isn't refused when they close the vote, or record that one member has resigned or that one candidate with no seat has withdrawn, unless their page is out of date.
- When changes are recorded together, all of them are made, and their order doesn't affect the council that's recounted. A rename reaches all of its employer's candidates and links, and takes away nobody's seat.
- When a secretary's change to an account gives someone a vote or takes it away, each election that's taking ballots gets one entry that says so.

The proofs take Stet's store, its sign-in and the server's clock on trust, and say nothing of a call that panics or is slow. They cover this build's changes. Of the data that another release saved, a start checks only the cap and the names that it goes by, the links, the seats, each round's total, and that nothing was decided early.

## What's only tested
`stet test --scripts` runs the tests, and its scripts need Python 3.

Nothing about the page is proved, including its words for a count and its warnings. The tests read those back, and cover stale screens, lost replies, two devices and seven sizes of screen. They do that in a simulated browser and in Chromium, and not on a real phone.

On the server, it's only tested which spellings are the same name, mean no employer or count as blank, and which accounts have a vote. So is that the lot is random, that the server does mark each deadline that passes, and that no call gives away an email address. So is when the server accepts a link, a rename, a change of employer, several changes together, a new deadline or a new role, and what each refusal says.

The tests also compare generated elections with the same ones on paper, race calls and crash the server. The scripts run the largest election through the built server, and start it on the data of three earlier releases.

## Limits
**Secrecy and trust.** Whoever runs the server can read the ballots, since each is saved with its member's id. If very few people vote, the rounds show how they voted, and nothing warns of that. The app trusts the secretary about who is a member, where candidates work and who owns whom. It can't tell that one person has two accounts, and a duplicate account's ballot can't be voided. Any admin can demote or disable the others. The app sends no mail about an election, so announce the vote yourselves.

**Names.** A few invisible characters, such as U+2800, pass as a name. An accent that's left off, "&" for "and", and some look-alikes, such as lBM for IBM, make two employers with a cap each. "-" and "Unaffiliated" count as employers. A rename in a draft leaves the old name free, and a rename that makes two employers one can only be undone by hand. Right-to-left names scramble the sentence about where ballots went.

**A page that's behind.** A rename from such a page can reach another employer that has since taken the name. Someone else's change doesn't stop a press that disables an account, moves a resignation's joiner or closes the vote. In a draft, "Add a link" replaces an employer's owner without warning. A ranking that isn't cast is lost with its tab, and a phone may not ask first.

**The record.** It dates the close by the count, even if a deadline came earlier, and it doesn't say that two employers became one. "Who voted" shows current names, and so do the entries of releases that saved none. An admin who is added by the server's settings gains a vote with no entry.

**The clock.** A clock that's wrongly ahead of a deadline closes that vote for good, since the app can't tell that from a deadline that has really passed. The secretary can then count what was cast, or start a new election. Setting the clock back can't reopen voting once the server has marked the deadline. It does that within about 2 seconds, or else when it next starts, or within a minute of a failing disk being mended.

## Putting it online
Stet's pages are experimental, so try a release before an election depends on it. `stet release --target x86_64-linux-gnu` builds the server, with its page, as out/main. If you have Stet's extra tools, add `--verify`, and then run `stet deploy docker`, which adds a Dockerfile for a hosting service, and out/backup. Ship everything in out/, and give it these settings:
- HOST=0.0.0.0 serves other machines, and PORT is 8080 by default. HOSTS lists the names that people call it by, such as vote.example.com, with commas between them. The server refuses any other, apart from an address or a local name such as localhost.
- STET_BEHIND_PROXY=https says that a proxy in front of it handles TLS. With no proxy, as on a local network, set it to `none`. Passwords and cookies then travel unencrypted.
- DATA is the folder that it saves in, which has to be on a disk that lasts. After the first start, set DATA_THERE=1, so that it won't start empty if that disk is missing.
- ADMIN_EMAIL and ADMIN_PASSWORD add an admin. Use an address that's yours, since its mail can reset the password. If no admin can sign in, a new address adds another.
- SMTP is the mail relay's HOST:PORT, and SMTP_LOGIN is user:password@HOST if it needs a login. MAIL_FROM is the sender's address, and SITE_URL is where a mail's links lead.

Back up DATA with `out/backup --from FOLDER --to NEW_FOLDER`. If you don't have that, stop the server and copy the folder, but never copy it while the server runs. Back up before each deploy too, since an earlier release may not start on what a later one has saved.

An upgrade from version 1 or 2 of `Election` works out again which employers match. If that puts a council over its cap, the new release won't start until a resignation has been recorded on the old one. An employer that an earlier release saved as "Self-employed" or the like, or let back in under an old name, keeps its own cap until a secretary changes it.

Invite a large membership before the vote opens, since each vote that's gained or lost saves every open election again. With the largest election, 4,000 such changes in a minute took 2.4 GB of disk until the store compacted it, within another minute.

## The code
share/ has the count and what an entry can say, as plain functions, so start at share/runoff.stet and share/council.stet. src/ is the server. Its tables are in src/state.stet, which leads to a file of rules for each of accounts, elections, the record and ballots. site/ is the page, which starts in site/src/app.stet. NOTES.md has the finer rules, and AGENTS.md has what to know before you change anything.

The page uses Stet's look, data_table, sortable, combobox, dialog, menus, tabs, toasts and icons. An election's sections are links and not widgets/tabs, so that each has an address. The links between employers are a plain list and not extra/tree_view, since nothing in them is opened or selected. An employer's new name is typed in a plain field, since a combobox's suggestions would cover the warning that two will become one. The bars are drawn by hand, since there's no part for charts.
