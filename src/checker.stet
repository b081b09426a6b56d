// Finds every phrase of a policy in a draft, in one pass, and has the rules judge what was found.

import ./folding { Folded }
import ./headings { Layout }
import ./policy { Form, Policy }
import ./rules { Body, Findings, Forbidden, Mention, Standing }
import ./search { Hit, Index }
import ./spans { Span }
import ./words { is_whole_words }

// What it means to find a phrase. A Size is an index into one of the policy's lists.
type Role = body_opener | clause(Size, Form) | forbidden(Size)

// Whether the policy gives this role to a phrase with this key.
spec fn has_role(policy: Policy, key: Str, role: Role) -> Bool {
  match role {
    :body_opener => any phrase in policy.body_openers { phrase.key == key }
    :clause(clause, form) => clause < policy.clauses.size
      and (any phrase in policy.clauses[clause].phrases {
        phrase.form == form and phrase.key == key
      })
    :forbidden(phrase) => phrase < policy.forbidden.size and policy.forbidden[phrase].key == key
  }
}

spec fn has_no_repeat<T: Exact + Equal>(items: [T]) -> Bool {
  every j in 0..items.size {
    every i in 0..j { items[i] != items[j] }
  }
}

pub type Checker {
  pub readonly policy: Policy,
  index: Index,
  // Two clauses, or both lists, may have the same phrase.
  roles: Map<Text, List<Role>>,
}
  claim @index.keys == @roles.keys()
  claim are_roles_of(@policy, @roles)

// Whether `roles` has the key of each of the policy's phrases, with all its roles and no others.
spec fn are_roles_of(policy: Policy, roles: Map<Text, List<Role>>) -> Bool {
  (every key, listed in roles {
    has_no_repeat(listed) and (every role in listed { has_role(policy, key, role) })
  })
    and (every phrase in policy.body_openers { lists(roles, phrase.key, :body_opener) })
    and (every clause in 0..policy.clauses.size {
      every phrase in policy.clauses[clause].phrases {
        lists(roles, phrase.key, :clause(clause, phrase.form))
      }
    })
    and (every phrase in 0..policy.forbidden.size {
      lists(roles, policy.forbidden[phrase].key, :forbidden(phrase))
    })
}

spec fn lists(roles: Map<Text, List<Role>>, key: Str, role: Role) -> Bool {
  roles.get(key) is some(listed) and listed.has(role)
}

pub data TooManyPhrases {}

fn roles_by_key(policy: Policy) -> Map<Text, List<Role>> {
  claim are_roles_of(policy, result)
  claim every key, _ in result { not key.is_empty() }

  var roles = Map<Text, List<Role>>()
  for phrase in policy.body_openers {
    roles.get_or_insert(phrase.key, []).push_unique(:body_opener)
  }

  for index, clause in policy.clauses {
    for phrase in clause.phrases {
      roles.get_or_insert(phrase.key, []).push_unique(:clause(index, phrase.form))
    }
  }

  for index, phrase in policy.forbidden {
    roles.get_or_insert(phrase.key, []).push_unique(:forbidden(index))
  }

  roles
}

pub fn Checker.new(take policy: Policy) -> Checker {
  claim if succeeds { result.policy == old policy }

  roles = roles_by_key(policy)
  index = Index.of(roles.keys()) else fail TooManyPhrases {}
  Checker { policy, index, roles }
}

// A phrase with this role is at `span`.
data Sighting { role: Role, span: Span }

// Whether `span` holds a phrase that has this role.
spec fn is_at(policy: Policy, text: Str, role: Role, span: Span) -> Bool {
  match role {
    :body_opener => any phrase in policy.body_openers { holds(text, span, phrase.key) }
    :clause(clause, form) => clause < policy.clauses.size
      and (any phrase in policy.clauses[clause].phrases {
        phrase.form == form and holds(text, span, phrase.key)
      })
    :forbidden(phrase) =>
      phrase < policy.forbidden.size and holds(text, span, policy.forbidden[phrase].key)
  }
}

spec fn holds(text: Str, span: Span, key: Str) -> Bool {
  span.end == span.start + key.size and appears_at(text, key, span.start)
}

spec fn Checker.covers(self, hit: Hit, span: Span) -> Bool {
  hit.key < @index.keys.size
    and span.start == hit.start
    and span.end == hit.start + @index.keys[hit.key].size
}

fn Checker.sightings_of(self, text: Str, hit: Hit) -> List<Sighting> {
  proved require @index.occurs(text, hit.key, hit.start)
  claim every found in result {
    @covers(hit, found.span) and is_at(@policy, text, found.role, found.span)
  }

  claim every found: Sighting {
    if @covers(hit, found.span) and is_at(@policy, text, found.role, found.span) {
      result.has(found)
    }
  }

  claim has_no_repeat(result)

  key = @index.keys[hit.key]
  span = Span { start: hit.start, end: hit.start + key.size }
  @roles[key].map(role => Sighting { role, span })
}

fn Checker.find_phrases(self, text: Str) -> List<Sighting> {
  claim every found in result { is_at(@policy, text, found.role, found.span) }
  claim every found: Sighting {
    if is_at(@policy, text, found.role, found.span) { result.has(found) }
  }

  claim has_no_repeat(result)

  hits = @index.find_all(text)
  var sightings = List<Sighting>()
  for done, hit in hits {
    invariant every found in sightings {
      any i in 0..done { @covers(hits[i], found.span) }
    }

    invariant every found: Sighting {
      every i in 0..done {
        if @covers(hits[i], found.span) and is_at(@policy, text, found.role, found.span) {
          sightings.has(found)
        }
      }
    }

    prove every i in 0..done {
      hits[i].start != hit.start or @index.keys[hits[i].key].size != @index.keys[hit.key].size
    }

    sightings.append(@sightings_of(text, hit))
  }

  prove every found: Sighting {
    if is_at(@policy, text, found.role, found.span) {
      any hit in hits { @covers(hit, found.span) }
    }
  } by {
    prove any key in 0..@index.keys.size { holds(text, found.span, @index.keys[key]) }
  }

  sightings
}

// Returns where the body's first opener stands as whole words. Of two that start together, it's
// the shorter.
fn first_opener(sightings: [Sighting], draft: Folded) -> Span? {
  claim if result is some(span) {
    sightings.has(Sighting { role: :body_opener, span }) and is_whole_words(draft, span)
  }

  claim every found in sightings {
    if found.role is :body_opener and is_whole_words(draft, found.span) {
      result is some(first) and (first.start, first.end) <= (found.span.start, found.span.end)
    }
  }

  // This is a plain loop for the prover's sake. It can't show that `is_whole_words` never panics,
  // so it has to see each call return, which `filter` and `min_by` would hide.
  var earliest: Span? = none
  for Sighting { role, span } in sightings {
    if role is not :body_opener or not is_whole_words(draft, span) { continue }
    if span.comes_before(earliest) { earliest = span }
  }

  earliest
}

// The standing of a phrase of this form, if it's at `span`.
spec fn standing_at(draft: Folded, body: Body, form: Form, span: Span) -> Standing {
  if span.start < body.start() { return :before_body }
  if form is :plain or Layout(draft).is_heading(span) { :counts } else { :not_a_heading }
}

// Returns the mentions of clauses, which have to be whole words.
fn mentions_among(sightings: [Sighting], draft: Folded, body: Body) -> List<Mention> {
  claim every mention in result {
    any form: Form {
      sightings.has(Sighting { role: :clause(mention.clause, form), span: mention.span })
        and is_whole_words(draft, mention.span)
        and mention.standing == standing_at(draft, body, form, mention.span)
    }
  }

  claim every found in sightings {
    if found.role is :clause(clause, form) and is_whole_words(draft, found.span) {
      result.has(Mention {
        clause,
        span: found.span,
        standing: standing_at(draft, body, form, found.span),
      })
    }
  }

  // The draft's lines are only read if there's a heading to ask about.
  layout: Layout? = if sightings.any(found => found.role is :clause(_, :heading)) {
    Layout(draft)
  } else {
    none
  }

  var mentions = List<Mention>()
  for done, Sighting { role, span } in sightings {
    // The prover can find these two by itself, but small edits nearby have lost them.
    invariant every mention in mentions {
      any form: Form {
        sightings.has(Sighting { role: :clause(mention.clause, form), span: mention.span })
          and is_whole_words(draft, mention.span)
          and mention.standing == standing_at(draft, body, form, mention.span)
      }
    }

    invariant every found in sightings[..done] {
      if found.role is :clause(clause, form) and is_whole_words(draft, found.span) {
        mentions.has(Mention {
          clause,
          span: found.span,
          standing: standing_at(draft, body, form, found.span),
        })
      }
    }

    if role is :clause(clause, form) and is_whole_words(draft, span) {
      standing: Standing = if span.start < body.start() {
        :before_body
      } else if form is :plain or (layout is some(lines) and lines.is_heading(span)) {
        :counts
      } else {
        :not_a_heading
      }

      mentions.push(Mention { clause, span, standing })
    }
  }

  mentions
}

// Returns the forbidden phrases, in the draft's order.
fn forbidden_among(sightings: [Sighting]) -> List<Forbidden> {
  proved require has_no_repeat(sightings)
  claim every found in result {
    sightings.has(Sighting { role: :forbidden(found.phrase), span: found.span })
  }

  claim every found in sightings {
    if found.role is :forbidden(phrase) { result.has(Forbidden { phrase, span: found.span }) }
  }

  claim has_no_repeat(result)
  claim is_in_order(result)

  var forbidden = List<Forbidden>()
  for done, sighting in sightings {
    invariant every found in forbidden {
      sightings[..done].has(Sighting { role: :forbidden(found.phrase), span: found.span })
    }

    if sighting.role is :forbidden(phrase) {
      forbidden.push(Forbidden { phrase, span: sighting.span })
    }
  }

  forbidden.sort_by(found => (found.span.start, found.phrase))
  forbidden
}

spec fn is_in_order(forbidden: [Forbidden]) -> Bool {
  every j in 0..forbidden.size {
    every i in 0..j { forbidden[i].span.start <= forbidden[j].span.start }
  }
}

// Whether `span` holds, as whole words, one of the clause's phrases of this form.
spec fn is_mention(policy: Policy, draft: Folded, clause: Size, form: Form, span: Span) -> Bool {
  is_at(policy, draft.text, :clause(clause, form), span) and is_whole_words(draft, span)
}

// The spans in the result are in `draft.text`.
pub fn Checker.check(self, draft: Folded) -> Findings {
  // The body starts after the first of its openers that stands as whole words, if there is one.
  claim (result.body is :unmarked) == @policy.body_openers.is_empty()
  claim if result.body is :after(span) {
    is_at(@policy, draft.text, :body_opener, span) and is_whole_words(draft, span)
  }

  claim every span: Span {
    if is_at(@policy, draft.text, :body_opener, span) and is_whole_words(draft, span) {
      result.body is :after(first) and (first.start, first.end) <= (span.start, span.end)
    }
  }

  // A clause is placed at the first of its phrases that counts, if there is one.
  claim result.placements.size == @policy.clauses.size
  claim every clause in 0..@policy.clauses.size {
    if result.placements[clause] is some(span) {
      result.body.start() <= span.start
        and (is_mention(@policy, draft, clause, :plain, span)
          or (is_mention(@policy, draft, clause, :heading, span)
            and Layout(draft).is_heading(span)))
    }
  }

  claim every clause in 0..@policy.clauses.size {
    every span: Span {
      if result.body.start() <= span.start and is_mention(@policy, draft, clause, :plain, span) {
        result.placements[clause] is some(placed) and placed.start <= span.start
      }
    }
  }

  claim every clause in 0..@policy.clauses.size {
    every span: Span {
      if result.body.start() <= span.start
          and is_mention(@policy, draft, clause, :heading, span)
          and Layout(draft).is_heading(span) returns true {
        result.placements[clause] is some(placed) and placed.start <= span.start
      }
    }
  }

  // What's shown for a missing clause is its first mention in the body, or else in the draft.
  claim result.passed_over.size == @policy.clauses.size
  claim every clause in result.missing {
    if result.passed_over[clause] is some(span) {
      any form: Form { is_mention(@policy, draft, clause, form, span) }
    }
  }

  claim every clause in result.missing {
    every span: Span {
      if any form: Form { is_mention(@policy, draft, clause, form, span) } {
        result.passed_over[clause] is some(shown)
          and if result.body.start() <= span.start {
            result.body.start() <= shown.start <= span.start
          } else {
            result.body.start() <= shown.start or shown.start <= span.start
          }
      }
    }
  }

  // The forbidden phrases are listed wherever they occur and nowhere else, once, and in order.
  claim every found: Forbidden {
    result.forbidden.has(found) == is_at(@policy, draft.text, :forbidden(found.phrase), found.span)
  }

  claim has_no_repeat(result.forbidden) and is_in_order(result.forbidden)
  claim result.is_pass()
    == (result.body is not :opener_missing
      and rules.is_complete_and_increasing(result.placements)
      and result.forbidden.is_empty())

  // A lawyer is never handed a draft that has a forbidden phrase, or no sign of a required clause.
  claim if result.is_pass() {
    every phrase in @policy.forbidden { not draft.text.contains(phrase.key) }
  }

  claim if result.is_pass() {
    every clause in @policy.clauses {
      any phrase in clause.phrases { draft.text.contains(phrase.key) }
    }
  }

  // Nor is a clause ever placed on a contents page that comes before the body's opener.
  claim if result.body is :after(opener) {
    every placement in result.placements {
      if placement is some(span) { opener.end <= span.start }
    }
  }

  sightings = @find_phrases(draft.text)
  prove every phrase in 0..@policy.forbidden.size {
    every start in 0..=draft.text.size {
      if appears_at(draft.text, @policy.forbidden[phrase].key, start) {
        sightings.has(Sighting {
          role: :forbidden(phrase),
          span: Span { start, end: start + @policy.forbidden[phrase].key.size },
        })
      }
    }
  }

  body: Body = match first_opener(sightings, draft) {
    some(span) => :after(span)
    none => if @policy.body_openers.is_empty() { :unmarked } else { :opener_missing }
  }

  mentions = mentions_among(sightings, draft, body)
  rules.judge(@policy.clauses.size, mentions, forbidden_among(sightings), body)
}
