// Each text is what earlier builds kept for that outcome. They and this one have to read it alike.
fn expect_stored_as<T: Json + Equal + Owned>(outcome: Outcome<T>, stored: Str) {
  expect json.decode<Outcome<T>>(stored) == outcome
  expect json.encode(outcome) == stored
}

test "the marks that an older build kept for a retry are still read" {
  marked = Marks { started: ["folder"], made: [] }
  expect_stored_as(Outcome.done(KeptMarks.of(1, marked)), `{"started":["folder"],"made":[]}`)
}

test "marks that were too large to keep aren't read as having been empty" {
  expect_stored_as(
    Outcome.done(KeptMarks.too_large(7)),
    `{"started":[],"made":[],"too_large_in":7}`,
  )
}

test "the version that an older build kept for a retry is still read" {
  expect_stored_as(Outcome.done(KeptVersion { id: 7, version: 2 }), `{"id":7,"version":2}`)
}

test "the refusal that an older build kept for a retry is still read" {
  refusal = Refusal { status: 409, body: `{"code":"canceled"}` }
  stored = `[409,"{\"code\":\"canceled\"}"]`
  expect_stored_as<KeptVersion>(:refused(refusal), stored)
  expect_stored_as<KeptMarks>(:refused(refusal), stored)
}
