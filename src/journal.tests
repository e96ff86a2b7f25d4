test "in a galaxy that was saved before there were confirmations, what was shown is confirmed" {
  var journals = Journals()
  journals.last_shown.put("sol", 7)
  expect journals.progress(:sol) == Progress { shown: 7, confirmed: 7 }
  journals.advance(:sol, Progress { shown: 9, confirmed: 0 })
  expect journals.progress(:sol) == Progress { shown: 9, confirmed: 7 }
}
