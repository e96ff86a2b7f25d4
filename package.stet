stet 55 sha384:26ddffcae810c9e652173bd82c143449b901fbec22662ef3d37be99e9c436ea6b13803723d2f2c6d0cbd96cded67af8a

// All that this program may access. If its code needs more, stet check says what to add.
limits src/main.stet
  may listen on $--listen
  may read $BACKUP_SENT
  may edit $--data, data
  nobody may use saved_state.Tx.skip_proof

  // What a connection is sent comes only from these, which talk.attend proves it asks of its own
  // star. Before adding one, make sure that it tells nothing of another star's present.
  only src/main, src/lobby may use src/galaxy.stet except src/galaxy.Galaxy.home, src/galaxy.Galaxy.observe, src/galaxy.Galaxy.survey, src/galaxy.Galaxy.obey, src/galaxy.Galaxy.save_bookmark, src/galaxy.Galaxy.rules
  only src/galaxy may use src/journal.stet except src/journal.Journals.size, src/journal.Journals.page, src/journal.Journals.latest_with, src/journal.Journals.all_with, src/journal.Journals.bookmark, src/journal.Bookmark.furthest, src/journal.EntryIndexes.add_keys
  only src/lobby may use src/lobby.stet except src/lobby.join, src/lobby.resume

  // Nor is a table any use to a connection, even if one of the galaxy's is made public.
  only src/galaxy, src/journal, src/sky, src/space may use server/store except store.read_state
  only src/galaxy may use src/sky.stet, src/space.stet
