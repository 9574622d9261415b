test "a deep document converts and comes back, or is rejected for its depth" {
  convert_deep_documents()
}
