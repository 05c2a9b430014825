# Notes

## Open questions
The brief is silent on these. Each has the answer that the app gives today.

9. **What if two members change jobs at the same time?** Each change is judged and recounted by itself. So two members of employers at the cap can't swap, unless one is first recorded as independent, and an empty seat may be filled in between. The alternative is to record several changes before one recount.
10. **Are "Acme" and "Acme Inc" one employer?** No, and nor are "Société" and "Societe", so each has its own cap. "Self-employed" and "N/A" are employers too, whose candidates share one. The secretary has to check the list of employers. The alternative is to pick each employer from a list that's kept for the project.
11. **Should a name that's free ever be refused?** Only if nothing in it can be seen. So someone whose name is their email address has that on the record for good, and "Mal (now Admin)" is allowed, though the record outlines each name. A right-to-left mark can make "nimdA" look like "Admin". The alternative is to refuse addresses, brackets and such marks in names.

## Rules that must always hold
- A recount never unseats a sitting member. Someone leaves their seat only when their own resignation is recorded.
- No employer ever holds more seats than the cap, going by the names that people read.
- In every round, the ballots that are counted and those with no choices left add up to the number cast.
- Every count is of all of that election's saved ballots, and nobody takes a seat in any other way.
- Once the ballots are counted, no seat is empty while a ballot ranks someone who could take it.
- Each member has one ballot in an election, and only they can cast, change or take it back.
- A ballot ranks one or more candidates, each once, and is saved as its member sent it. It never counts for someone whom it doesn't rank.
- No ballot is added, changed or removed once voting has closed, and voting never reopens.
- Nobody can read another person's ballot in the app, and no votes are shown before the count.
- Once voting opens, the seats, the cap, the list of candidates and the lot are fixed.
- No seat has two holders, and someone who has resigned or withdrawn is never seated again.
- Only a secretary changes an election, and the record of what they did after opening it is never rewritten.
- An election opens with nothing decided. After that, each close, move of the deadline, change of employer, withdrawal and resignation is on the record, and each entry is true.
- From an election's record, a reader can tell everyone who gained or lost a vote while it took ballots, and every such entry is true. The one exception is an admin who is added by the server's settings.
- The record gives away nobody's ballot or address, nor whether they've voted.
- No rename changes who an entry says did something, and no account takes a name that another holds.

## Who may do what
Each role can also do what those above it can.

| Role | May |
|-|-|
| Visitor | Read how the count works, create an account, sign in |
| Observer | Read each election that has opened: its candidates, council, rounds and record |
| Member | Vote, read their own ballot, and see who voted once the count is done |
| Secretary | Prepare, open and close an election. Record resignations, withdrawals and changes of employer. Invite people, see their addresses, and give or take away a vote |
| Admin | Appoint secretaries and admins |

## Other rules
- Anyone can create an account, but only as an observer. A secretary makes them a member, or invites them as one. The app can't tell if one person has two accounts, so that check is the secretary's.
- Everyone with an account can read the rounds. A visitor who isn't signed in can't.
- A change of role is refused if the person's role is no longer the one that the page showed. The page says so, and shows the true role. That goes for inviting an address again with another role, too. If someone else's change reaches an open page, the next press for that person is stopped once, in case it wasn't noticed.
- One admin can demote or disable all the others.
- An election has 1 to 25 seats and up to 60 candidates. Its cap is from 1 to the number of seats.
- Only secretaries see a draft, and only a draft can be deleted. It needs one candidate to open, and may have fewer candidates than seats.
- A candidate is a name on a list, and needs no account. No two in an election have the same name.
- Names of candidates and employers match whatever their capitals, spacing, punctuation and symbols, apart from + and #. A Cyrillic or Greek letter counts as the Latin one that it looks like, and i, ı, I and İ count as one letter.
- Accounts' names match in the same way. Joining, inviting or renaming under another account's name is refused at the name's field, even if that account is disabled or only invited. So is a name with nothing visible in it. Someone who joins is told once they've entered their code, so that a visitor can't look for names.
- An account may respell its own name, and an address may be invited again under its name. Accounts that shared a name in an earlier release keep it until they change it.
- An admin who is added by the server's settings gets the first free name of "Admin", "Admin 2", "Admin 3" and so on.
- An entry keeps the names that its people had when it was made. If one has been renamed since, it reads "Sam (now Samira)". Entries from earlier releases, and "Who voted", show current names.
- A candidate with no employer is independent, and the cap doesn't apply to them. Entering "Independent" or "None" is the same as leaving the employer blank.
- Everyone who can see an election sees how many ballots have been cast, even while voting is open.
- Whoever is a member while voting is open may vote. A ballot still counts if its member later loses their vote or is disabled.
- Someone has a vote if their role is member or higher and their account isn't disabled, even if they're only invited so far. When they gain or lose that, each election that's taking ballots gets one entry, which says who, which way, when and who did it. Drafts, elections past their deadline and counted ones get none.
- Someone whose invitation is withdrawn stays on the record. The last name that it has for them stands as their current one.
- A ranking that isn't cast is never stored on the device, so the page asks before a member leaves it.
- A deadline is optional, is at most a year away, and can be moved until it passes. Voting closes when it passes, and the secretary then starts the count. The secretary may also close the vote early.
- Each seat's count starts afresh from all the ballots. A candidate wins with more than half of the ballots that still have a choice.
- One candidate is dropped in each round, even if several have no votes. Being dropped for one seat doesn't rule them out for the next.
- A tie is broken by the latest earlier round for that seat in which the tied candidates differed, and then by a lot that's drawn and published when voting opens.
- If nobody can take a seat, it stays empty. The cap is never relaxed, and nobody is seated without a vote.
- A very small vote is published in full. With one voter, or a unanimous few, the rounds and the list of voters tell members how each voted.
- The secretary records a sitting member's change of job. If it would put the new employer over the cap, it's refused, and they or one of that employer's members has to resign. The app never picks who goes. If it's the latter, the secretary names the newcomer in that resignation, so that the recount counts them at their new employer.
- A resignation is recounted at once, and can't be undone. Two resignations are recounted in the order that they're recorded.
- Empty seats are counted again after each resignation and each change of employer, lowest number first. So a successor may take a lower seat than the one that was just given up.
- A candidate who holds no seat may withdraw, during the vote or after it. Ballots that rank them pass to their next choice.
