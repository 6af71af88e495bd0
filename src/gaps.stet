// Lists what has to be mended before the proposal goes out.
import ./draft { Draft }
import ./leftovers { Quote }
import ./questions { Question, Questions, Unit }
import ./request { Request }
import ./review { FaultyMark, Review, Standing }

pub type Gap =
  | uncovered(question: Size)
  | too_many_words(question: Size, limit: Size)
  | too_many_characters(question: Size, limit: Size)
  | proposal_too_long(limit: Size)
  | faulty(FaultyMark)
  | leftover(Quote)

// An optional question may be left out with all its parts, but not left half done.
fn needs_answer(question: Question, standing: Standing, unfinished: [Bool]) -> Bool {
  match standing.status {
    :covered => false
    :partial => true
    :missing => not question.is_optional and (question.parent is not some(at) or unfinished[at])
  }
}

spec fn meets_request(at: Size, client: Request, found: Review) -> Bool {
  client.questions.all.get(at) is some(question)
    and found.standings.get(at) is some(standing)
    and (standing.status == :covered or not client.questions.requires(at))
    and (question.word_limit is not some(limit) or standing.words <= limit)
    and (question.character_limit is not some(most) or found.responses.characters(at) <= most)
}

// Nothing that's required is skipped, nothing is left over, and nothing is too long.
pub spec fn is_acceptable(client: Request, found: Review) -> Bool {
  found.standings.size == client.questions.all.size
    and found.leftovers.is_empty()
    and (client.rules.total_limit is not some(total) or found.total_words <= total)
    and every at in 0..found.standings.size { meets_request(at, client, found) }
}

// Nor is an optional question half done.
pub spec fn is_ready(client: Request, found: Review) -> Bool {
  is_acceptable(client, found) and every standing in found.standings { standing.status != :partial }
}

// Nobody is told "No gaps" while there's one of these, whoever it belongs to. See NOTES.md.
pub fn rules_out_no_gaps(gap: Gap, asked: [Question]) -> Bool {
  match gap {
    :uncovered(at) => asked.get(at)?.is_optional != true
    :too_many_words(_, _) | :too_many_characters(_, _) | :proposal_too_long(_) | :leftover(_) =>
      true
    :faulty(_) => false
  }
}

pub spec fn are_minor(gaps: [Gap], asked: [Question]) -> Bool {
  every gap in gaps { not rules_out_no_gaps(gap, asked) }
}

spec fn is_true(gap: Gap, client: Request, marked: Draft, found: Review) -> Bool {
  match gap {
    :uncovered(at) => found.standings.get(at) is some(standing) and standing.status != :covered
    :too_many_words(at, limit) => client.questions.all.get(at)?.word_limit == limit
      and found.standings.get(at) is some(standing)
      and standing.words > limit
    :too_many_characters(at, limit) => client.questions.all.get(at)?.character_limit == limit
      and found.responses.characters(at) > limit
    :proposal_too_long(limit) => client.rules.total_limit == limit and found.total_words > limit
    :faulty(mark) => found.faulty_marks.has(mark)
    :leftover(quote) => leftovers.quote(found.leftovers, marked).has(quote)
  }
}

pub fn find_gaps(client: Request, marked: Draft, found: Review) -> List<Gap> {
  require found.standings.size == client.questions.all.size

  // If there are no gaps, nothing that the client requires is skipped at any depth, nothing is too
  // long or left over, and an optional question isn't left half done. `assess` claims that every
  // review meets `needs_all_parts`.
  claim if result.is_empty() and found.needs_all_parts(client.questions.all) {
    is_ready(client, found)
  }

  // The gaps that --only can pass over in silence do no such harm.
  claim if are_minor(result, client.questions.all) and found.needs_all_parts(client.questions.all) {
    is_acceptable(client, found)
  }

  // No gap is made up.
  claim every gap in result { is_true(gap, client, marked, found) }

  var gaps = List<Gap>(), unfinished = List<Bool>()
  for at, question in client.questions.all {
    invariant if are_minor(gaps, client.questions.all)
        and found.needs_all_parts(client.questions.all) {
      every done in 0..at { meets_request(done, client, found) }
    }

    standing = found.standings[at]
    is_unfinished = needs_answer(question, standing, unfinished)
    unfinished.push(is_unfinished)
    if is_unfinished { gaps.push(:uncovered(at)) }
    if question.word_limit is some(limit) and standing.words > limit {
      gaps.push(:too_many_words(at, limit))
    }

    if question.character_limit is some(limit) and found.responses.characters(at) > limit {
      gaps.push(:too_many_characters(at, limit))
    }
  }

  if client.rules.total_limit is some(limit) and found.total_words > limit {
    gaps.push(:proposal_too_long(limit))
  }

  for mark in found.faulty_marks { gaps.push(:faulty(mark)) }
  for quote in leftovers.quote(found.leftovers, marked) { gaps.push(:leftover(quote)) }
  gaps
}

fn describe_uncovered(at: Size, asked: [Question], standings: [Standing]) -> Text {
  question = asked[at]
  lacking = question.parts
    .filter(part => not asked[part].is_optional and standings[part].status != :covered)
    .map(part => asked[part].number)
  reason = if lacking.is_empty() { "" } else { " (it needs {lacking.join(", ")})" }
  wording = if question.wording.is_empty() { "." } else { ": {question.wording}" }
  "Question {question.number} is {standings[at].status.label}{reason}{wording}"
}

fn describe_excess(amount: Size, unit: Unit, limit: Size) -> Text {
  "has {unit.describe(amount)}, which is {amount - limit} over its limit of {limit}."
}

fn describe_fault(mark: FaultyMark) -> Text {
  number = mark.passage.number
  subject = if mark.passage.target is some(target) {
    "the pointer from {number} to {target}"
  } else {
    "the passage for {number}"
  }

  problem = match mark.fault {
    :unknown_question => "covers nothing, since the client has no question {number}"
    :no_answer => "covers nothing, since it holds no answer"
    :unknown_target => "leads to a question that the client didn't ask"
    :target_in_circle => "leads to a question that isn't covered, and back to {number}"
    :target_missing => "leads to no answer"
    :target_partial => "leads to only part of an answer"
  }

  "Draft line {mark.passage.line}: {subject} {problem}."
}

fn describe(gap: Gap, asked: [Question], found: Review) -> Text {
  match gap {
    :uncovered(at) => describe_uncovered(at, asked, found.standings)
    :too_many_words(at, limit) =>
      "Question {asked[at].number} {describe_excess(found.standings[at].words, :words, limit)}"
    :too_many_characters(at, limit) => {
      excess = describe_excess(found.responses.characters(at), :characters, limit)
      "Question {asked[at].number} {excess}"
    }
    :proposal_too_long(limit) => "The proposal {describe_excess(found.total_words, :words, limit)}"
    :faulty(mark) => describe_fault(mark)
    :leftover(quote) =>
      "Draft line {quote.line}: \"{quote.text}\" looks like a placeholder or a note."
  }
}

pub fn count_of(gaps: [Gap]) -> Text {
  if gaps.is_empty() { "No gaps" } else { gaps.size.with_noun("gap", "gaps") }
}

pub fn first_line(opening: Str, asked: [Question], found: Review) -> Text {
  covered = found.standings.count(standing => standing.status == :covered)
  "{opening}. Questions covered: {covered} of {asked.size}. Words: {found.total_words}.\n"
}

pub fn report(gaps: [Gap], asked: [Question], found: Review) -> Text {
  var text = first_line(count_of(gaps), asked, found)
  for gap in gaps { text.add("- {describe(gap, asked, found)}\n") }
  text
}
