test "a rejection's reason has commas and singular nouns, and more bytes come first" {
  old_totals = Totals { bytes: 5, requests: 5 }
  expect rejection_reason(old_totals, Totals { bytes: 4, requests: 1205 })
    == "saves 1 byte but takes 1,200 requests more"
  expect rejection_reason(old_totals, Totals { bytes: 6, requests: 1205 }) == "fetches 1 byte more"
}
