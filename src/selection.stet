// Picks out the gaps that belong to some of the questions. It only reads the finished review.
import ./draft { Draft, Passage }
import ./gaps { Gap }
import ./questions { Questions }
import ./review { Review }
import ./spans { Span }

// Whether each question is named, or is a part of one that is, at any depth.
fn with_parts(named: [Size], asked: Questions) -> List<Bool> {
  is_named = Set.of(named)
  var chosen = List<Bool>()
  for at, question in asked.all {
    chosen.push(is_named.has(at) or (question.parent is some(parent) and chosen[parent]))
  }

  chosen
}

fn is_for_chosen(passage: Passage, chosen: [Bool], asked: Questions) -> Bool {
  asked.find(passage.number) is some(at) and chosen[at]
}

// The draft's lines on which a leftover begins between the marks of one of these passages.
fn lines_with_leftovers(passages: [Passage], marked: Draft, starts: [Size]) -> Set<Int> {
  inside = spans.joined(passages.map(passage => Span { start: passage.start, end: passage.end }))
  Set.of(starts.filter(start => spans.has_position(inside, start)).map(at => marked.line_at(at)))
}

pub fn gaps_of(
  named: [Size],
  all_gaps: [Gap],
  asked: Questions,
  marked: Draft,
  found: Review,
) -> List<Gap> {
  chosen = with_parts(named, asked)
  passages = marked.passages.filter(passage => is_for_chosen(passage, chosen, asked))
  lines = lines_with_leftovers(passages, marked, found.leftover_starts)
  all_gaps.filter(gap => match gap {
    :uncovered(at) | :too_long(at, _) | :too_many_characters(at, _) => chosen[at]
    :proposal_too_long(_) => false
    :faulty(mark) => is_for_chosen(mark.passage, chosen, asked)
    :leftover(quote) => lines.has(quote.line)
  })
}

// Nobody is told "No gaps" while there's one of these, whoever it belongs to. See NOTES.md.
fn rules_out_no_gaps(gap: Gap, asked: Questions) -> Bool {
  match gap {
    :uncovered(at) => not asked.all[at].is_optional
    :too_long(_, _) | :too_many_characters(_, _) | :proposal_too_long(_) | :leftover(_) => true
    :faulty(_) => false
  }
}

// What the user is told. It's clear if the report says "No gaps".
pub data Verdict { report: Text, is_clear: Bool }

// `own` has those of `all_gaps` that are to be listed.
pub fn verdict_on(own: [Gap], all_gaps: [Gap], asked: Questions, found: Review) -> Verdict {
  if own.is_empty() and all_gaps.any(gap => rules_out_no_gaps(gap, asked)) {
    opening = "{gaps.count_of(all_gaps)} outside the chosen questions"
    return Verdict { report: gaps.first_line(opening, asked.all, found), is_clear: false }
  }

  Verdict { report: gaps.report(own, asked.all, found), is_clear: own.is_empty() }
}
