test "wordings are quoted where they were added, and only they move a cut" {
  var page = Page()
  page.quote("add one egg")
  page.add(" is not add one pinch, or ")
  page.quote("add some salt")
  page.quote("9\" tin")
  page.add(".")
  expect page.printed(none) == `"add one egg" is not add one pinch, or "add some salt""9\" tin".`
  expect page.printed(1) == `"add one…" is not add one pinch, or "add some…""9\"…".`
}
