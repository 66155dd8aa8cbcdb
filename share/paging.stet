// Threads and the membership record are read a page at a time. Pages and posts both count from 1.

pub const posts_per_page = 50
pub const lines_per_page = 50

pub fn page_of(post_number: Int) -> Int { post_number.ceil_div(posts_per_page) }

pub fn first_post_on(page: Int) -> Int { (page - 1) * posts_per_page + 1 }

pub fn post_link(thread_id: Str, post_number: Int) -> Href {
  "/threads/{thread_id}?page={page_of(post_number)}#post-{post_number}"
}
