# Reviews

## 2027-01-09, at 8388c79
Three bugs, all outside the count. I found none in the count, the cap, steps or renames themselves.

### What I tried
- 400 random elections on the built server, against a model of my own, with about 10,000 renames, steps, changes of employer, resignations and withdrawals, and four restarts. Every refusal, round, seat and link agreed, and earlier entries stayed as they were.
- 60 candidates, 25 seats, a chain of 100 links and 500 members, with the close racing their ballots, and then 60 resignations. Just the accepted ballots were counted, and the close took 0.13 s.
- A stranger, an observer and a member on the secretary's calls, a secretary on an invited admin, malformed ballots, and a repeat across a restart. All were refused, or done once.
- A second server on the same data, which is refused, and a log cut short, which starts with a warning.
- In scenes: forms left open through another secretary's change, lost and late requests, random presses, a phone's screen, odd names, and the clock.

### Bugs
**1. A vote that its deadline has closed reopens if the server's clock is set back.**
- Input: one seat, and a deadline of 10:00. Ann casts the only ballot, for Ada. At 10:01 her change to Cleo is refused with "Voting has closed", and Sam records that Eva has withdrawn. The clock is then corrected by two minutes (`move_clock(-2m)` in a scene). Ann sends her change again, and Sam moves the deadline to next month, and then closes the vote.
- Right answer: both changes are refused, and Ada wins. SPEC.md says that a ballot can't change after voting closes, and NOTES.md that voting never reopens.
- What it did: both were saved, and Cleo won, with or without a restart. The record has an entry at 10:01 and then one at 09:59. Only the server's log mentions the clock. It takes a step back across the deadline before the count, and a counted vote stayed closed.

**2. An account can take a name with nothing visible in it.**
- Input: under Your account, Sam saves the name U+2800, the blank that people paste to get an empty name. He then records Ada's resignation.
- Right answer: the name is refused at its field, as U+3164 is. NOTES.md says that a name with nothing visible in it is refused.
- What it did: it was saved. The entry reads "recorded by" and an empty box, for good, and "Who voted" reads "1 ballot cast" over a list that looks empty. Any account can do this, and no admin can rename it. U+1D159 and U+0001 are accepted too. An employer can also be renamed to U+2800, though a blank name should be refused.

**3. A name that's written right to left scrambles the sentence about where ballots went.**
- Input: one seat, with the candidates Zed and three whose names are in Arabic script, here A (سارة), B (محمد) and C (ليلى). Each of the three has 7 first choices. Zed has 6, which pass 3 to A, 1 to B and 2 to C. Look at a picture of round 2, since the page's text is in the right order.
- Right answer: "3 to A, 1 to B, and 2 to C". SPEC.md has everyone able to read each round.
- What it did: from left to right, the screen reads "3 to 1 ,A to B, and 2 to C". The bars and the table are right.

### For the owner to decide
I saw each of these. Most are gaps that README.md or NOTES.md names.
1. **A renamed employer's old name gets a cap of its own, with no warning.** With 3 seats and a cap of 1, Ada (Acme) and Ben (Birch) sit, and Cleo (Birch) doesn't. Sam types Acme as Cleo's new employer, and Tess meanwhile renames Acme to Apex. Sam's first press is saved, even once his page has heard of the rename, and Cleo takes the empty seat beside her colleague Ada. Only a resignation undoes that. Should a name that was renamed away be refused, or questioned?
2. **A page that's behind can rename the wrong employer.** Sam's form is renaming Birch to Oak. Unheard by his page, Tess renames Birch to Rowan, and Cedar to Birch. Sam's press moves Cleo, who was at Cedar, to Oak.
3. **Some ordinary spellings of one employer get a cap each, and aren't pointed out.** With a cap of 1, "Telefónica" and "Telefonica" both got a seat, and the draft showed no similar names. "Johnson & Johnson" and "Johnson and Johnson" both got one too, as did "IBM" and "lBM".
4. **Two candidates whose employer is typed as "-" or "Unaffiliated" share a cap,** so the second is skipped. The list of employers does show it.
5. **A rename that makes two employers one can decide a seat, and the record doesn't say that they became one** (NOTES.md, 15). After "Elm was renamed Cedar", Ada's seat went to Finn and not to Eva.
6. **Disabling an account isn't stopped by a change of its role.** An admin opened member Bo's menu, Bo was made an admin elsewhere, and the first press on "Disable account" disabled him, even after the page had heard. NOTES.md says that "the next press for that person is stopped once", which may mean only a change of role.
7. **"Who voted" can change after the count.** Bo voted, and then renamed himself Zed, and the list has Zed with no trace of Bo. Look-alikes such as "Aԁmin", with a Cyrillic ԁ, are accepted too.

## 2027-01-09, at e5f6fe5
Three more bugs, all in the page. I found none in the server. The code is as it was at the review above, so its findings stand, and I didn't repeat its model of the count.

### What I tried
- The built server in Chromium, with a mouse, a keyboard and a phone's emulation: filling in forms out of order, reordering a ballot, two secretaries at once, Back after signing out, and a second member signing in over the first one's ended session. No ballot leaked.
- Deadlines that are half typed, impossible, or in the hour that daylight saving skips or repeats. Each was refused, or shown as it was saved.
- Two admins demoting each other at once, 300 times, and never did both succeed. Also odd addresses, and an invitation that expires and is sent again.
- Employers' names in nine scripts. Two more spellings fall in the earlier review's gap 3, and count as two employers: a Greek name in capitals, which drop their accents, and a Persian one typed on an Arabic keyboard.
- 30 invitations with the mail relay down, then a kill and a restart, and three addresses that the relay refuses. The other 27 each came once, and their links worked.
- The largest draft, in four-byte characters, opened from the page. With ten counted elections of 60 candidates and 25 seats, 300 reads of a record at once took 0.4 s.

### Bugs
**1. In Record changes, choosing the candidate erases the new employer that was typed, and the step is saved without that change.**
- Input: 3 seats, a cap of 1, and one ballot for Ada (Acme), Ben (Birch), Cleo (Cedar), Eva (Elm) and Finn (independent), in that order. After the count, Sam adds a change of employer, types Acme, and then chooses Eva. He adds Ben's resignation, and presses "Record them". It's the same if he chooses Finn by mistake, types Acme, and then corrects Finn to Eva.
- Right answer: Eva is at Acme and is skipped, and Finn takes seat 2, as happens if Sam chooses Eva before he types. Or else the form tells him that her row changes nothing.
- What it did: the field went back to "Elm" as he chose her, with no message. The page said "That's on the record. Eva takes seat 2", and the record has only the resignation. Eva now sits beside her colleague Ada, and her move to Acme is refused until one of them resigns.

**2. A page can bring back a ballot that the member has since replaced, and one press then overwrites the newer one.**
- Input: Ann's ballot is Ada. On her laptop she ranks Ben and removes him again, and the page says "Cast". On her phone she replaces her ballot with Cleo. She goes back to the laptop, which has heard of that.
- Right answer: the laptop shows Cleo, as cast, which it does if she never touched Ben. At the least, her next press is stopped once, as it is if she leaves Ben ranked.
- What it did: it showed Ada, with "These changes aren't cast yet. Your earlier ballot still stands", though she had no changes waiting. Her ballot for Cleo wasn't shown. The first press on "Replace my ballot" saved Ada over it, with no warning.

**3. On a phone, changing a ballot that's already cast pushes "Not cast yet" off the screen.**
- Input: a 390 by 800 phone in Chromium's mobile emulation, and eight candidates with a sentence each. A member who has voted taps Rank beside the second candidate.
- Right answer: "Not cast yet: go to your ballot" shows at the foot of the screen, as it does for a first ballot. It's the only sign in view that ranking isn't voting.
- What it did: the page grew to 477 pixels wide, and that button and the bottom navigation were out of sight until she scrolled. All that she saw was "Your 2nd choice" and "1 ballot cast". On the ballot itself, the warning is cut off at "Your earlier ballot". At 1280 pixels it runs out of its card too.

### For the owner to decide
I saw each of these, and none is in the list above. The last three are gaps that README.md or NOTES.md names.
1. **In a draft, "Add a link" silently replaces an employer's owner.** Birch belongs to Acme, and Sam adds that Birch belongs to Cedar. The first link goes with no warning, and with a cap of 1, Ada (Acme) and Ben (Birch) both get seats.
2. **A resignation that names a joiner isn't stopped by a change to the joiner.** Sam answers "Yes, Ben" in Ada's resignation, and Tess then records that Ben has moved to Oak. Sam's first press moves him on to Acme. With a cap of 2, if Tess records the resignation of Acme's other member, the question vanishes from Sam's form, but Ben is still moved.
3. **"Close the vote and count it?" isn't stopped by a new deadline.** While Sam had that question open, Tess set a deadline three weeks off. His question didn't mention it, and his first press closed the vote for good.
4. **The record dates the close by the count.** With a deadline of 1 March and a count on 9 March, it reads "Voting closed, and the ballots were counted", on 9 March. A reader could think that ballots were taken for eight more days.
5. **A ranking that isn't cast is easy to lose.** In a 1366 by 650 window with 20 candidates, "Cast ballot" is out of sight from the ninth choice, and "Not cast yet" from the tenth, until the foot of the page. If voting then closes, the ranking goes with no message. A member who agrees to "Leave it for now?" isn't asked again when they leave the site, and the list of elections says "You've voted" if they have an older ballot.
6. **A duplicate account's ballot can't be taken out.** One person voted from three accounts. The secretary disabled one and made another an observer, and all three ballots were counted. The observer couldn't take theirs back either. Should a secretary be able to void a ballot, on the record?
7. **An admin who is added by the server's settings can vote with no entry on the record,** so a member's only sign of them is "Admin 2" in "Who voted". Any admin can also disable the first one.
8. **With one voter, every member can read their ballot** from the rounds and "Who voted". Nothing warns the secretary of that before the count.
