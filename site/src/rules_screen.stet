// How the count works. Visitors read the same steps beside the sign-in form.
import ./layout { Shell }

view RulesScreen() at "/rules" in Shell {
  <title>"How the count works"</title>
  <h1>"How the count works"</h1>
  <Steps/>
}

pub view Steps() {
  <ol class="steps">
    <Step title="Members rank the candidates">
      "Each member has one ballot, and ranks as many candidates as they like. They can change it until voting closes."
    </Step>
    <Step title="Seats are filled one at a time">
      "Each seat's count starts from all of the ballots. It skips anyone who is already seated or has stepped down, and anyone whose employer has reached the cap."
    </Step>
    <Step title="Related employers share one cap">
      "The secretary can say that one employer belongs to another. Employers with the same top owner, and that owner, are one group, which is named after it. The cap applies to the whole group. An employer with no link is a group by itself, and independent candidates have no cap. A takeover never unseats anyone, so one that would break the cap can only be recorded together with a resignation or another change that makes room."
    </Step>
    <Step title="A majority wins">
      "Each ballot counts for its highest choice who is still running. Whoever has more than half of the counted ballots takes the seat."
    </Step>
    <Step title="Otherwise, the weakest is dropped">
      "Their ballots pass to their next choices, and there's another round. A ballot with no choices left is set aside, and is still shown in the totals."
    </Step>
    <Step title="Ties are settled in advance">
      "A tie for last goes against whoever was behind in the latest round in which they differed. If they never did, it goes against whoever is further down the lot, which is drawn and published when voting opens."
    </Step>
    <Step title="A vacancy is recounted">
      "When a member resigns, the original ballots are counted again for that seat. The other members keep theirs, and the cap still applies. If no ballot ranks anyone who can take the seat, it stays empty."
    </Step>
  </ol>
}

view Step(title: Str, children: view()) {
  <li><h2>{title}</h2> <p>children()</p></li>
}
