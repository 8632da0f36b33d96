test "the marks that an older build kept for a retry are still read" {
  kept = json.decode<Outcome<KeptMarks>>(`{"started":["folder"],"made":[]}`)
  expect kept == :done(to_keep(1, Marks { started: ["folder"], made: [] }))
}
