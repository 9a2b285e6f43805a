test "a history whose revisions aren't in order is refused" {
  var places = Places {}
  places.push(0)
  (first, second) = (Record { id: 1, size: 1 }, Record { id: 2, start: 2 })
  expect section(
    Article { title: "T", records: [first, second] },
    places,
    skip_blanks: false,
  ) succeeds
  expect section(
    Article { title: "T", records: [second, first] },
    places,
    skip_blanks: false,
  ) fails Damaged {}
}
