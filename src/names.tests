import ./fixtures { fitz, playhouse, skull }

test "names are found whatever their case" {
  expect find_person(playhouse(), " FITZ") == fitz
  expect find_topic(playhouse(), "The Skull") == :prop(skull)
  expect find_subject(playhouse(), "The Skull") == :prop(skull)
  expect find_person(playhouse(), "the skull") is none
}
