// The quote that goes above a reply's words.
import ../../share/paging { post_link }
import ../../src/state { Quote }
import ./member_name { MemberName }

pub view QuotedPost(quote: Quote) {
  <blockquote class="quote">
    <a href={post_link(quote.thread_id, quote.number)}>
      <MemberName name={quote.author}/> " · #{quote.number}"
    </a>
    if quote.words is some(words) { <p dir="auto">{words}</p> }
    if quote.is_hidden { <small>"Hidden by a jury"</small> }
    if quote.is_withdrawn { <small>"Withdrawn by its author"</small> }
  </blockquote>
}
