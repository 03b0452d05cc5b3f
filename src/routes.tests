import ./samples { explore }

test "a branch that contradicts the one around it has no route" {
  (_, routes) = explore([`nb a={n, plural, one {{n, plural, =5 {{never}} other {}}} other {}}`])
  expect routes[0].size == 4 and routes[0].all(route => route.printed.is_empty())
}

test "a phrase that's included many times adds its routes once" {
  (_, routes) = explore([`nb a={@b}{@b}{@b}`, `nb b={n, plural, one {} other {#}}`])
  expect routes[0].size == 3
}
