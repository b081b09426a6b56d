fn at(start: Size) -> Span { Span { start, end: start + 1 } }

fn mention(clause: Size, start: Size) -> Mention {
  Mention { clause, span: at(start), standing: :counts }
}

test "a clause is placed at its earliest mention, in whatever order they come" {
  expect earliest(3, [mention(0, 9), mention(2, 4), mention(0, 2), mention(0, 5)], :counts)
    == [at(2), none, at(4)]
}

// Returns each violation as (clause, should_follow).
fn violations_of(starts: [Size?]) -> List<(Int, Int)> {
  placements = starts.map(start => start.map(at))
  find_violations(placements).map(found => (Int(found.clause), Int(found.should_follow)))
}

test "placements that increase have no violation" {
  expect violations_of([]) == []
  expect violations_of([0, 1, 7]) == []
}

test "a violation names the earlier clause that stands last in the draft" {
  expect violations_of([1, 3, 2]) == [(2, 1)]
  expect violations_of([2, 3, 1]) == [(2, 1)]
  expect violations_of([3, 1, 2]) == [(1, 0), (2, 0)]
}

test "a tie doesn't increase" { expect violations_of([4, 4]) == [(1, 0)] }

test "of earlier clauses that tie for last, a violation names the first" {
  expect violations_of([4, 4, 1]) == [(1, 0), (2, 0)]
}

test "a missing clause is in no violation, and hides none" {
  expect violations_of([none, 1, none, 2]) == []
  expect violations_of([5, none, 1]) == [(2, 0)]
}

test "a draft passes only if it has no problem of any kind" {
  in_order = [mention(0, 1), mention(1, 5), mention(0, 9)]
  expect judge(2, in_order, [], :unmarked).is_pass()
  expect not judge(3, in_order, [], :unmarked).is_pass()
  expect not judge(2, in_order, [Forbidden { phrase: 0, span: at(1) }], :unmarked).is_pass()
  expect not judge(2, [mention(1, 1), mention(0, 5), mention(1, 9)], [], :unmarked).is_pass()
}

test "problems of each kind are found together" {
  findings =
    judge(3, [mention(2, 1), mention(0, 5)], [Forbidden { phrase: 0, span: at(5) }], :unmarked)
  expect findings.missing == [1]
  expect findings.violations == [Violation { clause: 2, should_follow: 0 }]
  expect findings.problem_count() == 3
}

test "a mention that doesn't count places nothing, and hides nothing" {
  passing = [mention(1, 1), mention(2, 4), mention(2, 3)].map(found => Mention {
    ..found,
    standing: :not_a_heading,
  })

  findings = judge(3, passing + [mention(0, 2), mention(1, 5)], [], :unmarked)
  expect findings.placements == [at(2), at(5), none]
  expect findings.passed_over[2] == at(3)
  expect findings.problem_count() == 1
}
