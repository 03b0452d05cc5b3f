// "ab" says that a includes b. The answer is about the first of those.
fn first_loop(links: Str) -> Text? {
  var includes = Includes()
  for link in links.words() { includes.get_or_insert(link[..1], []).push(link[1..]) }
  (try loop_through(includes, links[..1], links[1..2])).join("")
}

test "a loop has every step, and ends where it began" {
  expect first_loop("aa") == "aa"
  expect first_loop("ab ba") == "aba"
  expect first_loop("ab bx bc cd da") == "abcda"
}

test "the shortest way back is the one reported" {
  expect first_loop("ab bc cd da be ea") == "abea"
}

test "sharing a phrase isn't a loop, and nor is the way into one" {
  expect first_loop("ab ac bd cd") is none
  expect first_loop("ab bc cb") is none
}
