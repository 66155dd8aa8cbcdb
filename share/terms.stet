// The community's terms, which both the server and the page use.

pub const jury_size = 3
pub const votes_to_settle = 2

pub type Verdict = keep | hide

// How a case ended.
pub type Ending = kept | hidden | withdrawn

pub table Reason | label: Str        | meaning: Str {
  attack         | "Personal attack" | "It insults, threatens or hounds someone."
  hate           | "Hateful"         | "It demeans people for who they are."
  privacy        | "Private details" | "It shares what someone didn't agree to share."
  misleading     | "Misleading"      | "It states something false that could do harm."
  spam           | "Spam"            | "It advertises, or repeats the same thing."
  other          | "Something else"  | "It does harm in another way, which the note explains."
}

// These do harm for as long as they're up, so their juries don't wait for the author.
pub fn Reason.is_urgent(self) -> Bool { self is :spam | :privacy }

pub table TimeToVote | label: Str | duration: Duration {
  hour               | "1 hour"   | 1h
  day                | "1 day"    | 24h
  two_days           | "2 days"   | 48h
  week               | "1 week"   | 168h
}
