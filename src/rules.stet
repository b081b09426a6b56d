// Decides what is wrong with a draft, given where each phrase occurs in it. A clause is known here
// only by its index in the template.

import ./spans { Span }

// Whether a mention can place its clause, and if not, why.
pub type Standing = counts | not_a_heading | before_body

// The body is the whole draft, unless it starts after a phrase that opens it.
pub type Body = unmarked | opener_missing | after(Span)

pub fn Body.start(self) -> Size {
  // The checker's claims rely on this function, as its code does.
  claim if self is :after(opener) { result == opener.end } else { result == 0 }

  if self is :after(opener) { opener.end } else { 0 }
}

// An occurrence of one of a clause's accepted phrases.
pub data Mention { clause: Size, span: Span, standing: Standing }

// `clause` doesn't start after `should_follow`, which the template lists before it.
pub data Violation { clause: Size, should_follow: Size }

// An occurrence of the forbidden phrase with this index.
pub data Forbidden { phrase: Size, span: Span }

// Only `judge` makes these, so whoever gets one can rely on its claims.
pub type Findings {
  pub readonly body: Body,
  pub readonly placements: List<Span?>,
  // For each clause, the first mention in the body that didn't count, or else the first before
  // the body. It's shown if the clause is missing.
  pub readonly passed_over: List<Span?>,
  pub readonly missing: List<Size>,
  pub readonly violations: List<Violation>,
  pub readonly forbidden: List<Forbidden>,
}
  // The missing clauses are exactly those that aren't placed.
  claim every clause in @missing { clause < @placements.size }
  claim every clause in 0..@placements.size {
    @missing.has(clause) == (@placements[clause] is none)
  }

  // Every violation is real, and every clause that is out of place has one.
  claim every found in @violations {
    is_inverted(@placements, found.should_follow, found.clause)
      and stands_last(@placements, found.should_follow, found.clause)
  }

  claim every later in 0..@placements.size {
    every earlier in 0..later {
      if is_inverted(@placements, earlier, later) {
        any found in @violations { found.clause == later }
      }
    }
  }

  // Both lists are in the template's order, so neither has a clause twice.
  claim every j in 0..@missing.size {
    every i in 0..j { @missing[i] < @missing[j] }
  }

  claim every j in 0..@violations.size {
    every i in 0..j { @violations[i].clause < @violations[j].clause }
  }

  // Nobody is sent to put a clause after one that they're also told to move.
  claim every found in @violations {
    every other in @violations { other.clause != found.should_follow }
  }

  // Nobody is sent to move a clause that isn't there, or to put it after one that isn't.
  claim every found in @violations {
    not @missing.has(found.clause) and not @missing.has(found.should_follow)
  }

pub fn Findings.problem_count(self) -> Int {
  (if @body is :opener_missing { 1 } else { 0 })
    + @missing.size
    + @violations.size
    + @forbidden.size
}

pub fn Findings.is_pass(self) -> Bool { @problem_count() == 0 }

spec fn is_of(mention: Mention, clause: Int, standing: Standing) -> Bool {
  mention.clause == clause and mention.standing == standing
}

// Whether `first` is the earliest of the clause's mentions with this standing, or none if it has
// no such mention.
spec fn is_earliest(first: Span?, clause: Int, standing: Standing, mentions: [Mention]) -> Bool {
  if first is some(span) {
    (any mention in mentions { is_of(mention, clause, standing) and mention.span == span })
      and (every mention in mentions {
        if is_of(mention, clause, standing) { span.start <= mention.span.start }
      })
  } else {
    every mention in mentions { not is_of(mention, clause, standing) }
  }
}

// Returns each clause's earliest mention with this standing. The mentions may be in any order.
fn earliest(clause_count: Size, mentions: [Mention], standing: Standing) -> List<Span?> {
  require every mention in mentions { mention.clause < clause_count }
  claim result.size == clause_count
  claim every clause in 0..clause_count { is_earliest(result[clause], clause, standing, mentions) }

  var firsts: List<Span?> = List.filled(clause_count, none)
  for mention in mentions {
    if mention.standing == standing and mention.span.comes_before(firsts[mention.clause]) {
      firsts[mention.clause] = mention.span
    }
  }

  firsts
}

// Whether both clauses are in the draft, and `later` fails to start after `earlier`.
spec fn is_inverted(placements: [Span?], earlier: Int, later: Int) -> Bool {
  0 <= earlier < later < placements.size
    and placements[earlier] is some(first)
    and placements[later] is some(second)
    and second.start <= first.start
}

// Whether, of the clauses before `later` in the template, `named` stands last in the draft. If
// several tie for that, it's the one that the template lists first.
spec fn stands_last(placements: [Span?], named: Int, later: Int) -> Bool {
  0 <= named < later <= placements.size
    and placements[named] is some(last)
    and (every other in 0..later {
      if placements[other] is some(span) {
        span.start < last.start or (span.start == last.start and named <= other)
      }
    })
}

data Placed { clause: Size, span: Span }

// Returns one violation for each clause that is out of place, in the template's order.
fn find_violations(placements: [Span?]) -> List<Violation> {
  claim every found in result { is_inverted(placements, found.should_follow, found.clause) }
  claim every found in result { stands_last(placements, found.should_follow, found.clause) }
  claim every j in 0..result.size {
    every i in 0..j { result[i].clause < result[j].clause }
  }

  claim every later in 0..placements.size {
    every earlier in 0..later {
      if is_inverted(placements, earlier, later) {
        any found in result { found.clause == later }
      }
    }
  }

  var violations = List<Violation>()
  var furthest: Placed? = none  // Of the clauses so far, the one that stands last in the draft.
  for clause, placement in placements {
    invariant if furthest is some(last) {
      stands_last(placements, last.clause, clause) and placements[last.clause] == last.span
    }

    // This is why one comparison does for all the earlier clauses.
    invariant every earlier in 0..clause {
      if placements[earlier] is some(span) {
        furthest is some(last) and span.start <= last.span.start
      }
    }

    span = placement else continue
    if furthest is some(last) and span.start <= last.span.start {
      violations.push(Violation { clause, should_follow: last.clause })
    } else {
      furthest = Placed { clause, span }
    }
  }

  violations
}

fn find_missing(placements: [Span?]) -> List<Size> {
  claim every clause in result { clause < placements.size and placements[clause] is none }
  claim every clause in 0..placements.size {
    if placements[clause] is none { result.has(clause) }
  }

  claim every j in 0..result.size {
    every i in 0..j { result[i] < result[j] }
  }

  var missing = List<Size>()
  for clause, placement in placements {
    if placement is none { missing.push(clause) }
  }

  missing
}

// Whether every clause is placed, each one further on than the one before.
pub spec fn is_complete_and_increasing(placements: [Span?]) -> Bool {
  (every placement in placements { placement is not none })
    and (every clause in 1..placements.size {
      placements[clause - 1] is some(first)
        and placements[clause] is some(second)
        and first.start < second.start
    })
}

pub fn judge(
  clause_count: Size,
  mentions: [Mention],
  take forbidden: List<Forbidden>,
  body: Body,
) -> Findings {
  require every mention in mentions { mention.clause < clause_count }
  claim result.placements.size == clause_count
  claim every clause in 0..clause_count {
    is_earliest(result.placements[clause], clause, :counts, mentions)
  }

  claim result.passed_over.size == clause_count
  claim every clause in 0..clause_count {
    if is_earliest(none, clause, :not_a_heading, mentions) {
      is_earliest(result.passed_over[clause], clause, :before_body, mentions)
    } else {
      is_earliest(result.passed_over[clause], clause, :not_a_heading, mentions)
    }
  }

  claim result.is_pass()
    == (body is not :opener_missing
      and is_complete_and_increasing(result.placements)
      and (old forbidden).is_empty())
  claim result.forbidden == old forbidden and result.body == body

  // The missing clauses are exactly those with no mention that counts.
  claim every clause in 0..clause_count {
    result.missing.has(clause)
      == (every mention in mentions { not is_of(mention, clause, :counts) })
  }

  // A lawyer is never handed a draft that has a clause before the one that it should follow.
  claim if result.is_pass() {
    every later in mentions {
      if later.clause > 0 and later.standing is :counts {
        any earlier in mentions {
          is_of(earlier, later.clause - 1, :counts) and earlier.span.start < later.span.start
        }
      }
    }
  }

  placements = earliest(clause_count, mentions, :counts)
  in_body = earliest(clause_count, mentions, :not_a_heading)
  before_body = earliest(clause_count, mentions, :before_body)
  passed_over = List.filled_by(clause_count, clause => in_body[clause] else before_body[clause])
  missing = find_missing(placements)
  violations = find_violations(placements)
  prove every later in mentions {
    if later.clause > 0 and later.standing is :counts and is_complete_and_increasing(placements) {
      any earlier in mentions {
        is_of(earlier, later.clause - 1, :counts) and earlier.span.start < later.span.start
      }
    }
  }

  Findings { body, placements, passed_over, missing, violations, forbidden }
}
