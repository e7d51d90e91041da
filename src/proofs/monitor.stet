// A promise that compares two monitors. Nothing here runs.
part of monitor

// A stray reading, dated more than a minute ahead of both its neighbors, leaves no trace once the
// next one has come.
pub fn stray_changes_nothing(station: Monitor, stray: Point, next: Point) -> ProofOnly<Bool> {
  require (station.waiting?.time else station.encoder.latest()) is some(previous)
    and previous < next.time
  require stray.time > next.time + 60

  claim succeeds and result

  var clean = copy station, disturbed = copy station
  expected = clean.measure(next).messages
  first = disturbed.measure(stray)
  second = disturbed.measure(next)
  proof_only(
    identical(disturbed, clean)
      and first.messages + second.messages == expected
      and second.misdated == stray.time
  )
}
