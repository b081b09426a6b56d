// Finds every phrase of a policy in a draft, in one pass, and has the rules judge what was found.

import ./folding { Folded }
import ./policy { Policy }
import ./rules { Findings, Forbidden, Mention, Span }
import ./search { Index }

// What it means to find a phrase. Each case holds an index into one of the policy's lists.
type Role = clause(Size) | forbidden(Size)

pub type Checker {
  pub readonly policy: Policy,
  index: Index,
  // For each of the index's keys. Two clauses, or both lists, may have the same phrase.
  roles: List<List<Role>>,
}

pub data TooManyPhrases {}

pub fn Checker.new(take policy: Policy) -> Checker {
  var roles = Map<Text, List<Role>>()
  for index, clause in policy.clauses {
    for phrase in clause.phrases { roles.get_or_insert(phrase.key, []).push(:clause(index)) }
  }

  for index, phrase in policy.forbidden {
    roles.get_or_insert(phrase.key, []).push(:forbidden(index))
  }

  index = Index.of(roles.keys()) else fail TooManyPhrases {}
  Checker { policy, index, roles: roles.values() }
}

// The spans in the result are in `draft.text`, and the forbidden phrases are in its order.
pub fn Checker.check(self, draft: Folded) -> Findings {
  var mentions = List<Mention>(), forbidden = List<Forbidden>()
  for hit in @index.find_all(draft.text) {
    span = Span { start: hit.start, end: hit.start + @index.keys[hit.key].size }
    for role in @roles[hit.key] {
      match role {
        :clause(clause) => if draft.is_whole_words(span) { mentions.push(Mention { clause, span }) }
        :forbidden(phrase) => forbidden.push(Forbidden { phrase, span })
      }
    }
  }

  forbidden.sort_by(found => (found.span.start, found.phrase))
  rules.judge(@policy.clauses.size, mentions, forbidden)
}
