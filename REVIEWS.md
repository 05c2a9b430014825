# Reviews

## 2027-01-09, at 8388c79
Three bugs, all outside the count. I found none in the count, the cap, steps or renames themselves.

### What I tried
- 400 random elections on the built server, against a model of my own, with about 10,000 renames, steps, changes of employer, resignations and withdrawals, and four restarts. Every refusal, round, seat and link agreed, and earlier entries stayed as they were.
- 60 candidates, 25 seats, a chain of 100 links and 500 members, with the close racing their ballots, and then 60 resignations. Just the accepted ballots were counted, and the close took 0.13 s.
- A stranger, an observer and a member on the secretary's calls, a secretary on an invited admin, malformed ballots, and a repeat across a restart. All were refused, or done once.
- A second server on the same data, which is refused, and a log cut short, which starts with a warning.
- In scenes: forms left open through another secretary's change, lost and late requests, random presses, a phone's screen, odd names, and the clock.

### Bugs
**1. A vote that its deadline has closed reopens if the server's clock is set back.**
- Input: one seat, and a deadline of 10:00. Ann casts the only ballot, for Ada. At 10:01 her change to Cleo is refused with "Voting has closed", and Sam records that Eva has withdrawn. The clock is then corrected by two minutes (`move_clock(-2m)` in a scene). Ann sends her change again, and Sam moves the deadline to next month, and then closes the vote.
- Right answer: both changes are refused, and Ada wins. SPEC.md says that a ballot can't change after voting closes, and NOTES.md that voting never reopens.
- What it did: both were saved, and Cleo won, with or without a restart. The record has an entry at 10:01 and then one at 09:59. Only the server's log mentions the clock. It takes a step back across the deadline before the count, and a counted vote stayed closed.

**2. An account can take a name with nothing visible in it.**
- Input: under Your account, Sam saves the name U+2800, the blank that people paste to get an empty name. He then records Ada's resignation.
- Right answer: the name is refused at its field, as U+3164 is. NOTES.md says that a name with nothing visible in it is refused.
- What it did: it was saved. The entry reads "recorded by" and an empty box, for good, and "Who voted" reads "1 ballot cast" over a list that looks empty. Any account can do this, and no admin can rename it. U+1D159 and U+0001 are accepted too. An employer can also be renamed to U+2800, though a blank name should be refused.

**3. A name that's written right to left scrambles the sentence about where ballots went.**
- Input: one seat, with the candidates Zed and three whose names are in Arabic script, here A (سارة), B (محمد) and C (ليلى). Each of the three has 7 first choices. Zed has 6, which pass 3 to A, 1 to B and 2 to C. Look at a picture of round 2, since the page's text is in the right order.
- Right answer: "3 to A, 1 to B, and 2 to C". SPEC.md has everyone able to read each round.
- What it did: from left to right, the screen reads "3 to 1 ,A to B, and 2 to C". The bars and the table are right.

### For the owner to decide
I saw each of these. Most are gaps that README.md or NOTES.md names.
1. **A renamed employer's old name gets a cap of its own, with no warning.** With 3 seats and a cap of 1, Ada (Acme) and Ben (Birch) sit, and Cleo (Birch) doesn't. Sam types Acme as Cleo's new employer, and Tess meanwhile renames Acme to Apex. Sam's first press is saved, even once his page has heard of the rename, and Cleo takes the empty seat beside her colleague Ada. Only a resignation undoes that. Should a name that was renamed away be refused, or questioned?
2. **A page that's behind can rename the wrong employer.** Sam's form is renaming Birch to Oak. Unheard by his page, Tess renames Birch to Rowan, and Cedar to Birch. Sam's press moves Cleo, who was at Cedar, to Oak.
3. **Some ordinary spellings of one employer get a cap each, and aren't pointed out.** With a cap of 1, "Telefónica" and "Telefonica" both got a seat, and the draft showed no similar names. "Johnson & Johnson" and "Johnson and Johnson" both got one too, as did "IBM" and "lBM".
4. **Two candidates whose employer is typed as "-" or "Unaffiliated" share a cap,** so the second is skipped. The list of employers does show it.
5. **A rename that makes two employers one can decide a seat, and the record doesn't say that they became one** (NOTES.md, 15). After "Elm was renamed Cedar", Ada's seat went to Finn and not to Eva.
6. **Disabling an account isn't stopped by a change of its role.** An admin opened member Bo's menu, Bo was made an admin elsewhere, and the first press on "Disable account" disabled him, even after the page had heard. NOTES.md says that "the next press for that person is stopped once", which may mean only a change of role.
7. **"Who voted" can change after the count.** Bo voted, and then renamed himself Zed, and the list has Zed with no trace of Bo. Look-alikes such as "Aԁmin", with a Cyrillic ԁ, are accepted too.
