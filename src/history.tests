fn abandoned_from(spans: [(Number, Number)]) -> List<Int> {
  settle(spans.map(((first, last)) => (Number(0), Span { first, last })))
    .map(each => each.abandoned_from)
}

expect abandoned_from([]) == []
expect abandoned_from([(1, 100)]) == [101]
expect abandoned_from([(1, 100), (51, 60)]) == [51, 61]
expect abandoned_from([(1, 100), (101, 160)]) == [101, 161]
expect abandoned_from([(1, 100), (1, 1)]) == [1, 2]

// The third attempt goes back to an older checkpoint than the second did.
expect abandoned_from([(1, 100), (51, 120), (31, 40)]) == [31, 31, 41]
