import ./helpers { work }

fn drafted_days(first: Int, last: Int) -> Span {
  draft = Draft { first: time.Date.from_day_number(first), last: time.Date.from_day_number(last) }
  draft.days(10, work([:l1], 8, 12))
}

test "a job runs from one day to the longest, and doesn't start in the past" {
  expect drafted_days(10, 10).length() == 1
  expect drafted_days(10, 189).length() == longest_job
  expect drafted_days(10, 190) fails :too_long
  expect drafted_days(11, 10) fails :ends_before_it_starts
  expect drafted_days(9, 12) fails :starts_in_the_past
  expect drafted_days(-400, 12) fails :starts_in_the_past
}

test "a job that's edited can keep a first day that has passed" {
  expect drafted_days(8, 14) == Span { first: 8, last: 14 }
}

test "lines are in the same order however they were picked" {
  var draft = Draft { first: none, last: none }
  for line in [Line.l9, :l2, :l4, :l9, :l1] { draft.toggle(line) }
  expect draft.lines == [:l1, :l2, :l4]
}
