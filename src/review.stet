// Matches the draft's passages to the client's questions, and works out where each one stands.
part proofs/review

import graph
import ./bid { Bid }
import ./coverage { Answer, Content, Entry }
import ./draft { Draft, Passage }
import ./leftovers { Leftover }
import ./proposal { Location, Proposal, is_span_of }
import ./questions { Question, Questions }
import ./reach { Links, is_closed, is_reached_from, reached_from }
import ./request { Request }
import ./responses { Responses }
import ./spans { Span }

pub table Status | label: Str {
  covered        | "covered"
  partial        | "partly answered"  // It leads to some real answer, but isn't covered.
  missing        | "not answered"
}

pub data Standing {
  status: Status,
  words: Size,
  locations: List<Location>,  // of its own answers, and those that its pointers lead to
  targets: List<Size>,        // the questions that it points to
}

// What is wrong with a mark. Its target is the question that it points to.
pub type Fault =
  | unknown_question
  | no_answer
  | unknown_target
  | target_in_circle
  | target_missing
  | target_partial

pub data FaultyMark { passage: Passage, fault: Fault }

// `standings` has one for each question, in the same order.
pub data Review {
  standings: List<Standing>,
  faulty_marks: List<FaultyMark>,
  leftovers: List<Leftover>,
  total_words: Size,
  responses: Responses,
}

// No question is covered without each of its required parts.
pub spec fn Review.needs_all_parts(self, asked: [Question]) -> Bool {
  @standings.size == asked.size and every at, question in asked {
    if @standings[at].status == :covered {
      every part in question.parts {
        part < asked.size and (asked[part].is_optional or @standings[part].status == :covered)
      }
    }
  }
}

// All that has been marked for one question.
type Marked {
  answers: List<Answer> = [],
  spans: List<Span> = [],
  locations: List<Location> = [],
  targets: List<Size> = [],
}

fn content_of(passage: Passage, asked: Questions, text: Proposal) -> Content {
  if passage.target is some(number) {
    if asked.find(number) is some(target) { :pointer(target) } else { :no_answer }
  } else {
    if text.locate(passage) is none { :no_answer } else { :real_answer }
  }
}

fn group_by_question(bid: Bid) -> List<Marked> {
  claim has_answers(result, bid, bid.passages)
  claim has_spans(result, bid, bid.passages)
  claim has_targets(result, bid, bid.passages)
  claim has_locations(result, bid, bid.passages)

  Bid { asked, passages, text, .. } = bid
  var marked = List.filled(asked.all.size, Marked {})
  for done, passage in passages {
    invariant has_answers(marked, bid, passages[..done])
    invariant has_spans(marked, bid, passages[..done])
    invariant has_targets(marked, bid, passages[..done])
    invariant has_locations(marked, bid, passages[..done])

    at = asked.find(passage.number) else continue  // `find_fault` reports it.
    content = content_of(passage, asked, text)
    edit own = marked[at]
    own.answers.push(Answer { is_full: passage.is_full, content })
    own.spans.push(text.span_of(passage))
    if text.locate(passage) is some(location) { own.locations.push(location) }
    if content is :pointer(target) { own.targets.push_unique(target) }
  }

  marked
}

fn links_between(asked: [Question], marked: [Marked], follows_pointers: Bool) -> Links {
  List.filled_by(asked.size, at => {
    if follows_pointers { asked[at].parts + marked[at].targets } else { asked[at].parts }
  })
}

fn count_words(at: Size, bid: Bid, marked: [Marked], links: Links) -> Size {
  spec follows_pointers = bid.rules.pointers == :count
  proved require has_spans(marked, bid, bid.passages)
  proved require are_links_for(links, bid, follows_pointers)
  claim result == bid.word_count(at)

  reached = reached_from([at], links)
  counted = reached.keys().flat_map(other => marked[other].spans)
  proof reach_is_where_it_leads(bid, links, follows_pointers, [at], reached)
  prove every position, word in bid.text.counted {
    spans.is_held(counted, position) == bid.counts_for(word, at)
  } by {
    held_if_it_counts(bid, marked, at, reached, counted, position)
  }

  spans.count_once(counted, bid.text.word_count())
}

fn find_locations(at: Size, bid: Bid, marked: [Marked], links: Links) -> List<Location> {
  proved require has_locations(marked, bid, bid.passages), are_links_for(links, bid, true)
  claim bid.are_places_for(result, at, marked[at].targets)

  own = marked[at]
  reached = reached_from(own.targets, links)
  proof reach_is_where_it_leads(bid, links, true, own.targets, reached)
  pointed_to = reached.keys().flat_map(other => marked[other].locations)
  proof places_agree(bid, marked, at, reached, pointed_to)
  own.locations + pointed_to
}

fn find_statuses(bid: Bid, marked: [Marked], links: graph.Graph) -> List<Status> {
  proved require has_answers(marked, bid, bid.passages)
  claim bid.covers_just(result.map(status => status == :covered))

  asked = bid.asked.all
  entries = List.filled_by(asked.size, at => Entry {
    required_parts: asked[at].parts.filter(part => not asked[part].is_optional),
    answers: marked[at].answers,
  })

  covered = coverage.find_covered(entries)
  prove every group: Set<Size> {
    if bid.is_unfounded(group) { coverage.is_unfounded(entries, group) }
  }

  leads_to_answer = links.ancestors(marked.map(own => not own.locations.is_empty()))
  statuses = List.filled_by(asked.size, at => {
    if covered.has(at) { Status.covered } else if leads_to_answer[at] { :partial } else { :missing }
  })

  spec is_covered = statuses.map(status => status == :covered)
  prove every at, flag in is_covered { flag == bid.deserves_cover(at, is_covered) } by {
    rules_agree(bid, marked, entries, covered, is_covered, at)
  }

  statuses
}

// Two questions have the same label in `circles` if each leads to the other.
fn find_fault(
  passage: Passage,
  asked: Questions,
  text: Proposal,
  statuses: [Status],
  circles: [u32],
) -> Fault? {
  at = asked.find(passage.number) else return :unknown_question
  match content_of(passage, asked, text) {
    :real_answer => none
    :no_answer => if passage.target is none { :no_answer } else { :unknown_target }
    :pointer(target) =>
      pointer_fault(statuses[target], passage.is_full, circles[at] == circles[target])
  }
}

table pointer_fault(target: Status, is_full: Bool, is_in_circle: Bool) -> Fault? {
  :covered | _     | _    => none
  :partial | false | _    => none
  _        | _     | true => :target_in_circle
  :partial | _     | _    => :target_partial
  :missing | _     | _    => :target_missing
}

pub fn assess(client: Request, marked_draft: Draft) -> Review {
  spec given = Bid(client, marked_draft)
  claim result.needs_all_parts(client.questions.all)
  claim given.covers_just(result.standings.map(standing => standing.status == :covered))
  claim every at, standing in result.standings { standing.words == given.word_count(at) }
  claim result.total_words == given.text.counted.size
  claim result.responses.are_for(given)
  claim result.leftovers == given.leftovers
  claim every at, standing in result.standings {
    given.are_places_for(standing.locations, at, standing.targets)
      and every to: Size { standing.targets.has(to) == given.points(at, to) }
  }

  bid = Bid(client, marked_draft)
  Bid { asked, text, .. } = bid
  marked = group_by_question(bid)
  links = links_between(asked.all, marked, true)
  counted_links = links_between(asked.all, marked, client.rules.pointers == :count)
  prove are_links_for(links, bid, true)
  linked = graph.Graph.of(links, (edges, next) => edges.add_all(next))
  statuses = find_statuses(bid, marked, linked)

  standings = List.filled_by(asked.all.size, at => Standing {
    status: statuses[at],
    words: count_words(at, bid, marked, counted_links),
    locations: find_locations(at, bid, marked, links),
    targets: marked[at].targets,
  })

  proof same_places(bid, given, standings)
  circles = linked.strongly_connected_components().labels
  faulty_marks = marked_draft.passages.filter_map(passage => {
    FaultyMark { passage, fault: try find_fault(passage, asked, text, statuses, circles) }
  })

  Review {
    standings,
    faulty_marks,
    leftovers: bid.leftovers,
    total_words: text.word_count(),
    responses: Responses(bid),
  }
}
