import url
import ./game { last_evening }

expect link_to(7, "https://example.com/") == "https://example.com/?evening=7"

expect link_to(7, "http://example.com:81/games/croc.html?from=chat&evening=52#top")
  == "http://example.com:81/games/croc.html?evening=7"

expect link_to(7, "https://example.com/#why?") == "https://example.com/?evening=7"

expect evening_named("007") == 7

test "only digits name an evening" {
  for number in ["", " 7", "+7", "7.5", "7e1", "0x7", "seven", "٧", "18446744073709551623"] {
    expect evening_named(number) is none
  }
}

test "every evening's link names that evening" {
  for evening in 1..=last_evening {
    query = url.parse(link_to(evening, "https://example.com/?evening=3"))?.query else ""
    expect evening_named(url.find_param(query, parameter) else "") == evening
  }
}
