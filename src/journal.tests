test "in a galaxy that was saved before there were confirmations, what was shown is confirmed" {
  var journals = Journals()
  journals.last_shown.put("sol", 7)
  expect journals.bookmark(:sol) == Bookmark { shown: 7, confirmed: 7 }
  journals.move_bookmark(:sol, Bookmark { shown: 9, confirmed: 0 })
  expect journals.bookmark(:sol) == Bookmark { shown: 9, confirmed: 7 }
}
