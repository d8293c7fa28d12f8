// The page's address, which may be a link to an evening.
import browser
import router
import ../rules/links { link_to, parameter, plain_address }
import ./session

var origin = window.origin

pub live link = link_to(session.evening, "{@origin}{router.url}")

// What the address gives for the evening's number, which may be any text at all.
pub live linked_number = router.query(parameter)

// Otherwise a reload would follow the link again, away from any evening that has been begun since.
pub fn forget_link() {
  // A path that begins with two slashes would name another site, so there the query is only
  // emptied.
  router.replace(Href.on_this_site(plain_address(router.url)) else "?")
}
