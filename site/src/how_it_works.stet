// The idea in five steps, for the front page and for visitors.
pub view HowItWorks() {
  <ol>
    <Step title="Any member can flag a post">
      "It stays up, unmarked, until a jury has decided."
    </Step>
    <Step title="Three members are called">
      "None of them has written in the thread, and those who have served least go first."
    </Step>
    <Step title="The author can answer, or withdraw it">
      "Voting waits a while for their answer, except on spam or private details. Withdrawing the post ends the case."
    </Step>
    <Step title="Each juror votes alone">
      "They read the post in context, with any answer, and can't see each other's votes."
    </Step>
    <Step title="Two matching votes settle it">
      "The outcome is final, and goes in a log that names no juror."
    </Step>
  </ol>
}

view Step(title: Str, children: view()) {
  <li><b>{title}</b><span class="muted">children()</span></li>
}
