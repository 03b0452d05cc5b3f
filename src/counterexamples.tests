import ./samples { explore, spelled }

test "a way around every branch that prints is found, if there is one" {
  (last, expected) = each(("", some("other y")), (`{p}`, none))
  (space, routes) =
    explore([`nb a={s, select, x {{p}} other {}} {t, select, y {` + last + `} other {{p}}}`])
  printing = routes[0].filter(route => route.printed.has("p")).map(route => route.condition)
  expect find(space, Condition {}, printing).map(spelled) == expected
}
