# Notes

## Open questions
The brief and the tickets leave this open. It has the answer that the app gives today.

16. **What if the server's clock is wrongly ahead, and passes a deadline early?** Voting closes for good, since the app can't tell that from a deadline that has really passed. The secretary can count what was cast, or start a new election. The alternative is to let an admin reopen it on the record, but voting that has closed has to stay closed.

## Rules that must always hold
- A recount never unseats a sitting member. Someone leaves their seat only when their own resignation is recorded, whoever comes to own their employer.
- No group of employers ever holds more seats than the cap, going by the names and the links that people read.
- An employer has at most one owner, and never belongs to itself, however indirectly.
- Changes that are recorded together are saved whole or not at all, and their order never affects who sits where.
- Renaming an employer reaches all of its candidates and links, or none of them, and moves no other candidate. It takes away nobody's seat, and changes no ballot.
- After opening, a renamed employer never gains a second cap under its old name.
- In every round, the ballots that are counted and those with no choices left add up to the number cast.
- Every count is of all of that election's saved ballots, and nobody takes a seat in any other way.
- Once the ballots are counted, no seat is empty while a ballot ranks someone who could take it.
- Each member has one ballot in an election, and only they can cast, change or take it back.
- A ballot ranks one or more candidates, each once, and is saved as its member sent it. It never counts for someone whom it doesn't rank.
- What's saved is what the person entered, and a ballot is never replaced unawares.
- No ballot is added, changed or removed once voting has closed, and voting that has closed stays closed.
- Nobody can read another person's ballot in the app, and no votes are shown before the count.
- Once voting opens, the seats, the cap, the list of candidates and the lot are fixed.
- No seat has two holders, and someone who has resigned or withdrawn is never seated again.
- Only a secretary changes an election, apart from the server marking that its deadline has passed. The record of what they did after opening it is never rewritten.
- An election opens with nothing decided. After that, each close, move of the deadline, change of employer, change of owner, rename of an employer, withdrawal and resignation is on the record, and each entry is true. Earlier counts and entries stay as they were, with the names that they had.
- From an election's record, a reader can tell everyone who gained or lost a vote while it took ballots, and every such entry is true. The one exception is an admin who is added by the server's settings.
- The record gives away nobody's ballot or address, nor whether they've voted.
- No rename of an account changes who an entry says did something, and no account takes a name that another holds.

## Who may do what
Each role can also do what those above it can.

| Role | May |
|-|-|
| Visitor | Read how the count works, create an account, sign in |
| Observer | Read each election that has opened: its candidates, links, council, rounds and record |
| Member | Vote, read their own ballot, and see who voted once the count is done |
| Secretary | Prepare, open and close an election. Link and rename employers. Record resignations, withdrawals and changes of employer or owner. Invite people, see their addresses, and give or take away a vote |
| Admin | Appoint secretaries and admins |

## Other rules
- Anyone can create an account, but only as an observer. A secretary makes them a member, or invites them as one. The app can't tell if one person has two accounts, so that check is the secretary's.
- Everyone with an account can read the rounds. A visitor who isn't signed in can't.
- A change of role is refused if the person's role is no longer the one that the page showed. The page says so, and shows the true role. That goes for inviting an address again with another role, too. If someone else's change reaches an open page, the next press for that person is stopped once, in case it wasn't noticed.
- One admin can demote or disable all the others.
- An election has 1 to 25 seats and up to 60 candidates. Its cap is from 1 to the number of seats.
- Only secretaries see a draft, and only a draft can be deleted. It needs one candidate to open, and may have fewer candidates than seats.
- A candidate is a name on a list, and needs no account. No two in an election have the same name.
- Names of candidates and employers match whatever their capitals, spacing, punctuation and symbols, apart from + and #. A Cyrillic or Greek letter counts as the Latin one that it looks like, and i, ı, I and İ count as one letter.
- Accounts' names match in the same way. Joining, inviting or renaming under another account's name is refused at the name's field, even if that account is disabled or only invited. So is a name with nothing visible in it. Someone who joins is told once they've entered their code, so that a visitor can't look for names.
- An account's new name is refused if it has a character that sets the direction of text (U+202A to U+202E, U+2066 to U+2069), even as a respelling. An account that already has such a name may keep it. Addresses and brackets are allowed.
- An account may respell its own name, and an address may be invited again under its name. Accounts that shared a name in an earlier release keep it until they change it.
- An admin who is added by the server's settings gets the first free name of "Admin", "Admin 2", "Admin 3" and so on.
- An entry keeps the names that its people had when it was made. If one has been renamed since, it reads "Sam (now Samira)". Entries from earlier releases, and "Who voted", show current names.
- A candidate with no employer is independent, and the cap doesn't apply to them. Entering "Independent", "None", "Self-employed", "Freelance" or "N/A" is the same as leaving the employer blank. Those match as names do, so "NA" does too. An employer that an earlier release saved under one of them keeps its cap until it's cleared or entered again.
- In each election, a secretary can say that one employer belongs to another, and change or remove that link. Neither needs a candidate. An election has up to 100 links. A loop is refused, and so is a link to or from a word that means no employer.
- Employers with the same top owner, and that owner, are one group, which is named after it and shares one cap. An unlinked employer is its own group, so "Acme" and "Acme Inc" have a cap each until they're linked. If the links spell a top owner in several ways, the group goes by the spelling in the first of them that's listed.
- A draft's links are edited freely, and are among the terms that the secretary checks when opening.
- A draft points out any two employers in different groups where one's name begins with the other's, but may still open. After opening, the Candidates screen does so, to secretaries alone. That goes by how names match, and includes employers that are only in a link. A name such as "Acme group" is allowed, and is an employer with its own cap.
- A secretary renames an employer from the list of employers, at any stage, in that election alone. Each of its candidates gets the new name, however theirs was spelled and even if they've stepped down, and so do both sides of each link. A new spelling is a rename too.
- If the election already has an employer by the new name, the two become one, spelled as entered, and the form says so first. A link between the two goes, and their other links stay. If both have the same owner, one of those two links is left.
- Making two employers one is refused, and the page says why, if it would put a group over the cap, if the two have different owners, or if one belongs to the other through a third employer. The secretary first changes the links, or records a resignation.
- A rename is refused if the new name is blank, is over 100 characters or means no employer, if no spelling would change, or if the old name is no longer in the election. So is one where the page was wrong about whether two employers would become one. If someone else's change to the list of employers reaches the open form, the next press is stopped once.
- After opening, a rename is one entry, such as "Birch was renamed Rowan", which doesn't say whether two employers became one. If the old name had several spellings, the entry has the one in its link to its owner, or else the one in the list of employers, but never the new name itself.
- A name that the record shows was renamed away is refused, in any matching spelling, in a change of employer and on either side of a change of owner. Nothing is saved, and the page says "Birch was renamed Rowan", with "(now Oak)" if that has been renamed since. A name that's in the election is never refused, and nor is a word that means no employer. Renaming an employer to the old name is allowed, and frees it. A respelling neither retires a name nor frees it, and a draft's renames leave the old name free.
- A candidate whose employer is in a link reads "Birch (Acme group)", or "Acme (Acme group)" at the top owner. A skip names the group as it was at that count.
- Everyone who can see an election sees how many ballots have been cast, even while voting is open.
- Whoever is a member while voting is open may vote. A ballot still counts if its member later loses their vote or is disabled.
- Someone has a vote if their role is member or higher and their account isn't disabled, even if they're only invited so far. The People page's total counts just those. When they gain or lose that, each election that's taking ballots gets one entry, which says who, which way, when and who did it. Drafts, elections past their deadline and counted ones get none.
- Someone whose invitation is withdrawn stays on the record. The last name that it has for them stands as their current one.
- A page with no changes waiting shows the ballot that's cast, however it came to have none. Waiting changes stay if the ballot is changed on another device, and their next press is stopped once, even if the page was on another screen at the time.
- While a member ranks, something in view says that the ranking isn't cast, and is or leads to the button that casts it. That's so on a phone or a laptop, with no sideways scrolling.
- A ranking that isn't cast is never stored on the device, so the page asks before a member leaves it.
- A deadline is optional, is at most a year away, and can be moved until it passes. Once the running server's clock has passed it, voting stays closed, even if the clock is set back or the server restarts. That adds no entry to the record, and the secretary still starts the count. The secretary may also close the vote early.
- An open page shows that voting has closed when the deadline passes, and tells a member whose ranking wasn't cast in time.
- Each seat's count starts afresh from all the ballots. A candidate wins with more than half of the ballots that still have a choice.
- One candidate is dropped in each round, even if several have no votes. Being dropped for one seat doesn't rule them out for the next.
- A tie is broken by the latest earlier round for that seat in which the tied candidates differed, and then by a lot that's drawn and published when voting opens.
- If nobody can take a seat, it stays empty. The cap is never relaxed, and nobody is seated without a vote.
- A very small vote is published in full. With one voter, or a unanimous few, the rounds and the list of voters tell members how each voted.
- The secretary records a sitting member's change of job. If it would put the new employer's group over the cap, it's refused, and they or one of that group's members has to resign. The app never picks who goes. A resignation may name a member from outside the group who is joining the leaver's employer, so that the recount counts them there.
- After opening, a secretary can record changes of employer, changes of owner and resignations together, with at most one for each candidate and each employer. They're one entry on the record, and one recount follows. Nobody sees whom it would seat before it's saved. A change of owner by itself is recorded in the same way.
- In a step's change of employer, the field shows the chosen candidate's employer until the secretary touches it. What they've typed or cleared then stays, whomever they choose.
- Such a step is judged only by the council that it leaves, for loops and the number of links too. If a group would be over the cap, nothing is saved, and the page names each such group, its sitting members and how many must resign.
- A step is refused whole if any change is invalid, if nothing would change, or if a candidate or a link that it changes is no longer as the page showed. A change that does nothing, among real ones, is left off the record. A new spelling of an employer or an owner counts as a change. If someone else's change reaches the open form, the next press is stopped once.
- A resignation is recounted at once, and can't be undone. Two that are recorded singly are recounted in that order.
- Empty seats are counted again after each resignation, change of employer, change of owner and rename of an employer, lowest number first. So a successor may take a lower seat than the one that was just given up.
- A candidate who holds no seat may withdraw, during the vote or after it. Ballots that rank them pass to their next choice.
