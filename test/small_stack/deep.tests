test "a document converts up to the limit on depth, and is rejected past it, however it nests" {
  expect convert_deep_documents() succeeds
}
