# Notes

No question about the spec is open. README.md has the roles, and the limits of what follows.

## Rules that must always hold
Seats:
- A recount never unseats a sitting member. Someone leaves their seat only when their own resignation is recorded, whoever comes to own their employer.
- No group of employers ever holds more seats than the cap, going by the names and the links that have been recorded.
- No seat has two holders, and someone who has resigned or withdrawn is never seated again.
- Every count is of all of that election's saved ballots, and nobody takes a seat in any other way.
- In every round, the ballots that are counted and those with no choices left add up to the number cast.
- Once the ballots are counted, no seat is empty while a ballot ranks someone who could take it.

Ballots:
- Each member's account has one ballot in an election, and only they can cast, change or take it back.
- A ballot ranks one or more candidates, each once, and never counts for someone whom it doesn't rank.
- A ballot or a form is saved as its person entered it, and a ballot is never replaced unawares.
- No ballot is added, changed or removed once voting has closed, and voting that has closed stays closed.
- The app shows nobody another person's ballot, beyond what the rounds give away, and shows no votes before the count.

Employers:
- An employer has at most one owner, and never belongs to itself, however indirectly.
- A rename reaches every candidate and link that has the old name when it's saved, or none of them. It moves no other candidate to another employer, takes away nobody's seat, and changes no ballot.
- An employer that's renamed after opening never gains a second cap under its old name.

The election and its record:
- Only a secretary changes an election, apart from the server marking that its deadline has passed.
- An election opens with nothing decided, and from then on its seats, cap, list of candidates and lot are fixed.
- After opening, the first count and each move of the deadline, change of employer, change of owner, rename of an employer, withdrawal and resignation are on the record. So is everyone who gained or lost a vote while it took ballots, apart from an admin who is added by the server's settings.
- Each entry is true, and is never rewritten. Earlier counts and entries keep the names that they were saved with, whoever or whatever is renamed.
- Changes that are recorded together are saved whole or not at all, and their order never affects who sits where.
- No entry gives away anyone's ballot or address, nor whether they've voted, beyond what its counts do.
- No account takes a name that matches another's.

## Other rules
Accounts:
- Someone has a vote if their role is member or higher and their account isn't disabled, even if they're only invited so far. The People page's total counts just those. A ballot still counts if its member later loses their vote.
- When someone gains or loses a vote, each election that's taking ballots gets one entry, which says who, which way, when and who did it.
- An admin who is added by the server's settings gets the first free name of "Admin", "Admin 2", "Admin 3" and so on.

Names:
- Names of accounts, candidates and employers match whatever their capitals, spacing, punctuation and symbols, apart from + and #. The commonest Cyrillic and Greek look-alikes count as Latin letters, and i, ı, I and İ count as one letter. No two candidates in an election have matching names.
- An account's new name is refused at its field if it counts as blank, sets the direction of text (U+202A to U+202E, U+2066 to U+2069), or matches another account's, even one that's disabled or only invited. Someone who joins is only told once they've entered their code, so that a visitor can't look for names. A name is shown as it's typed, even if it's an email address. An account may respell its own name, or keep one that an earlier release allowed, and an address may be invited again under its name.
- If someone on the record has since been renamed, their entry reads "Sam (now Samira)". For someone whose invitation was withdrawn, the record's last name for them stands as their current one.

Drafts:
- An election has 1 to 25 seats, up to 60 candidates and up to 100 links. Its cap is from 1 to the number of seats. A candidate is a name on a list, and needs no account.
- Only a draft can be deleted. It needs one candidate to open, and may have fewer candidates than seats.

Employers and groups:
- Entering "Independent", "None", "Self-employed", "Freelance" or "N/A", in any matching spelling, is the same as leaving the employer blank. Such a word can't be linked, or be an employer's new name.
- A link is for one election, and neither side of it needs a candidate. A group is named after its top owner, as the first link that's listed spells it, and a candidate in one reads "Birch (Acme group)", or "Acme (Acme group)" at the top. A name such as "Acme group" is allowed, and is an employer with its own cap.
- Secretaries are shown any two employers in different groups where one's name begins with the other's, in a draft and on the Candidates screen. That doesn't stop the vote from opening.

Renaming an employer:
- A rename is for one election, at any stage. It reaches every spelling of the old name, on candidates who have stepped down too, and on both sides of each link. A new spelling is a rename. It's refused if the new name counts as blank or is over 100 characters, or if no spelling would change.
- If the new name is already an employer's, the two become one, spelled as entered, and the form says so first. A link between them goes, one link stands for both if they had the same owner, and their other links stay. That's refused, with the reason, if it would put a group over the cap, if they have different owners, or if one belongs to the other through a third.
- After opening, a rename is one entry, such as "Birch was renamed Rowan". If the old name had several spellings, the entry has the one in its link to its owner, or else the one in the list of employers, but never the new name itself.
- A name that the record shows was renamed away is refused, in any matching spelling, in a change of employer and on either side of a change of owner. The page says "Birch was renamed Rowan", with "(now Oak)" if that has been renamed since. Renaming an employer to that name frees it, and a respelling neither retires a name nor frees it. A name that's in the election is never refused, and nor is a word that means no employer.

Voting:
- Everyone who can see an election sees how many ballots have been cast, even while voting is open.
- A page with no changes waiting shows the ballot that's cast, however it came to have none. A ranking that isn't cast belongs to its election, and lasts through a look at other screens. It's never stored on the device, so the page asks before a member leaves it.
- While a member ranks, something in view says that the ranking isn't cast, and is or leads to the button that casts it. That's so on a phone or a laptop, with no sideways scrolling.
- A deadline is at most a year away, and can be moved until it passes. The secretary may close the vote sooner. A deadline's passing adds no entry and counts nothing. An open page then shows that voting has closed, and tells a member whose ranking wasn't cast in time.

Counting:
- One candidate is dropped in each round, even if several have no votes. Being dropped for one seat doesn't rule them out for the next.
- Once the ballots are counted, empty seats are counted again at once after each resignation, change of employer, change of owner and rename of an employer, lowest number first. So a successor may take a lower seat than the one that was just given up. The cap is never relaxed to fill one.

Recording changes:
- A candidate who holds no seat may withdraw, during the vote or after it, and ballots that rank them pass to their next choice. Neither that nor a resignation can be undone.
- A member's change of employer is refused if it would put a group over the cap, and the app never picks who resigns. A resignation may name a member from outside the group who is joining the leaver's employer, so that the recount counts them there.
- Record changes takes at most one change for each candidate and each employer, and makes one entry and one recount. Nobody sees whom that would seat before it's saved. It's judged only by the council that it leaves, for the cap, loops and the number of links. A refusal names each group that would be over the cap, its sitting members and how many must resign.
- Those changes are refused whole if any is invalid, or if nothing would change. One that does nothing, among real ones, is left off the record. A new spelling of an employer or an owner counts as a change.
- In that form, a new employer's field shows the chosen candidate's employer until the secretary touches it. What they've typed or cleared then stays, whomever they choose.

A page that's behind:
- A call is refused, with the reason, if what it changes is no longer as the page showed. That goes for a ballot, a person's role, even when they're invited again, a candidate other than a resignation's joiner, a link, and the terms on which the vote opens. A rename is refused if its old name has gone, or if the page was wrong about whether two employers would become one.
- If someone else's change reaches an open page, the next press is stopped once, in case it wasn't noticed. That goes for changing that person's role, renaming once the list of employers has changed, and Record changes. Changes to a ballot stay waiting if it's changed on another device, and their next press is stopped once, even if the page was on another screen at the time.
