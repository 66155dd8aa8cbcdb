// The mail that tells a member that a case needs them, or has ended. It never quotes a post, a
// title or an answer, since a jury can't hide what's already in an inbox.
import error
import json { Json }
import smtp
import server/jobs
import server/mail
import server/saved_state { Tx }
import ../share/paging { page_of }
import ./mail_settings { Mailer }
import ./state { database }

pub table Occasion | subject: Str                                      | message: Str {
  called           | "You've been called to a jury"                    | "A post has been flagged, and it's your turn. Please read it and vote."
  voting_open      | "Voting has opened"                               | "The wait for the author's answer is over. Please read the case and vote."
  replaced         | "Your seat on a jury has been passed on"          | "Your time to vote ran out. You won't be called again until you say that you're back."
  post_kept        | "A jury has kept your post"                       | "Your post was flagged, and a jury decided that it stays up."
  post_hidden      | "A jury has hidden your post"                     | "Your post was flagged, and a jury decided to hide it. You can still read it."
  post_flagged     | "Your post has been flagged"                      | "A jury will decide whether it stays up. At this link you can see why, and answer or withdraw it."
  flag_settled     | "A jury has decided on the post that you flagged" | "Thank you for raising it. The outcome is in the log."
  withdrawn        | "A case has ended"                                | "The author withdrew the flagged post, so its case has ended with no verdict."
}

Occasion is Json

data Notice { member_id: Text, occasion: Occasion, post_id: Text }
Notice is Json { is_saved = true }

data Notices {}

Notices is jobs.Queue {
  name = "notices"
  Value = Notice
}

// The mail is sent after the change is saved, and only if it is.
pub fn queue(edit tx: Tx, member_id: Str, occasion: Occasion, post_id: Str) {
  Notices {}.add(edit tx, member_id, Notice { member_id, occasion, post_id })
}

// Sends them until the server stops. `account_mail.send_links` logs what's wrong with the settings.
pub fn send_queued() {
  (mailer, site_url) = (mail_settings.mailer(), mail_settings.site_url()) catch _ { return }
  Notices {}.run_calls(database, :one_peer, job => send(mailer, site_url, job))
}

fn send(mailer: Mailer, site_url: Href, job: jobs.Job<Notice>) {
  Notice { member_id, occasion, post_id } = job.value
  member = database.members().get(member_id) else return
  if member.disabled { return }
  address =
    smtp.Address.parse_international(member.name) else fail jobs.give_up(error.other("bad address"))
  link: Href = match occasion {
    :called | :voting_open | :replaced => "{site_url}/jury/{post_id}"
    :post_flagged => {
      (thread_id, number) = database.state().place_of(post_id)
      "{site_url}/threads/{thread_id}?page={page_of(number)}#post-{number}"
    }
    :post_kept | :post_hidden | :flag_settled | :withdrawn => "{site_url}/outcomes"
  }

  message = smtp.Mail {
    sender: smtp.Mailbox { name: "Three Chairs", address: mailer.sender },
    to: [smtp.Mailbox { name: "", address }],
    subject: occasion.subject,
    text: "{occasion.message}\n\n{link}\n",
  }

  jobs.require_sent(mail.try_send_smtp(mailer.relay, job.idempotency_key, message))
}
