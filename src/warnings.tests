test "a rejection's reason has commas and singular nouns, and more bytes come first" {
  old_replay = Replay { bytes: 5, requests: 5, bytes_by_screen: [] }
  expect rejection_reason(old_replay, Replay { ..old_replay, bytes: 4, requests: 1205 })
    == "saves 1 byte but takes 1,200 requests more"
  expect rejection_reason(old_replay, Replay { ..old_replay, bytes: 6, requests: 1205 })
    == "fetches 1 byte more"
}
