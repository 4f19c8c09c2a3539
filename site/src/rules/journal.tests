test "any journal is read back as it was saved" (journal: Journal) {
  expect read_journal(json.encode(journal)) == journal
}
