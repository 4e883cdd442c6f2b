test "the count stops at 4,294,967,295" {
  var failures = Failures { ..Failures.new(8), count: 4_294_967_293 }
  for expected in [4_294_967_294, 4_294_967_295, 4_294_967_295] {
    failures.note_delivery()
    failures.note_failure()
    expect failures.count == expected and failures.is_recent
  }
}
