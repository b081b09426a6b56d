// Decides what is wrong with a draft, given where each phrase occurs in it. A clause is known here
// only by its index in the template.

// A range of bytes in a draft.
pub data Span { start: Size, end: Size }

// An occurrence of one of a clause's accepted phrases.
pub data Mention { clause: Size, span: Span }

// `clause` doesn't start after `should_follow`, which the template lists before it.
pub data Violation { clause: Size, should_follow: Size }

// Whether `placement` is the earliest of the clause's mentions, or none if it has no mention.
spec fn is_earliest(placement: Span?, clause: Int, mentions: [Mention]) -> Bool {
  if placement is some(span) {
    (any mention in mentions { mention.clause == clause and mention.span == span })
      and (every mention in mentions {
        if mention.clause == clause { span.start <= mention.span.start }
      })
  } else {
    every mention in mentions { mention.clause != clause }
  }
}

// Returns each clause's placement, or none for a missing one. The mentions may be in any order.
fn place(clause_count: Size, mentions: [Mention]) -> List<Span?> {
  require every mention in mentions { mention.clause < clause_count }
  claim result.size == clause_count
  claim every clause in 0..clause_count { is_earliest(result[clause], clause, mentions) }

  var placements: List<Span?> = List.filled(clause_count, none)
  for done, mention in mentions {
    invariant placements.size == clause_count
    invariant every clause in 0..clause_count {
      is_earliest(placements[clause], clause, mentions[..done])
    }

    if placements[mention.clause] is some(best) and best.start <= mention.span.start { continue }
    placements[mention.clause] = mention.span
  }

  placements
}

// Whether both clauses are in the draft, and `later` fails to start after `earlier`.
spec fn is_inverted(placements: [Span?], earlier: Int, later: Int) -> Bool {
  0 <= earlier < later < placements.size
    and placements[earlier] is some(first)
    and placements[later] is some(second)
    and second.start <= first.start
}

// Returns one violation for each clause that is out of place, in the template's order.
fn find_violations(placements: [Span?]) -> List<Violation> {
  claim every found in result { is_inverted(placements, found.should_follow, found.clause) }
  claim every later in 0..placements.size {
    every earlier in 0..later {
      if is_inverted(placements, earlier, later) {
        any found in result { found.clause == later }
      }
    }
  }

  var violations = List<Violation>()
  var furthest: Mention? = none  // Of the clauses so far, the one that stands last in the draft.
  for clause, placement in placements {
    invariant if furthest is some(last) {
      last.clause < clause and placements[last.clause] == last.span
    }

    invariant every earlier in 0..clause {
      if placements[earlier] is some(span) {
        furthest is some(last) and span.start <= last.span.start
      }
    }

    invariant every found in violations {
      is_inverted(placements, found.should_follow, found.clause)
    }

    invariant every later in 0..clause {
      every earlier in 0..later {
        if is_inverted(placements, earlier, later) {
          any found in violations { found.clause == later }
        }
      }
    }

    span = placement else continue
    if furthest is some(last) and span.start <= last.span.start {
      violations.push(Violation { clause, should_follow: last.clause })
    } else {
      furthest = Mention { clause, span }
    }
  }

  violations
}
