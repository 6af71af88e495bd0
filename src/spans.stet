// Runs of consecutive words or bytes, by their positions in the proposal.

pub data Span { start: Size, end: Size } where start <= end

pub spec fn is_held(spans: [Span], position: Int) -> Bool {
  any span in spans { span.start <= position < span.end }
}

// Goes through the first `size` words, and counts each that's in some span.
pub spec fn held_among_first(spans: [Span], size: Int) -> Int {
  if size <= 0 {
    0
  } else {
    held_among_first(spans, size - 1) + Int(is_held(spans, size - 1))
  }
}

proof fn none_held(spans: [Span], from: Int, to: Int) {
  require 0 <= from <= to, every span in spans { span.end <= from or to <= span.start }
  claim held_among_first(spans, to) == held_among_first(spans, from)

  if from < to { none_held(spans, from, to - 1) }
}

proof fn all_held(spans: [Span], holder: Span, from: Int, to: Int) {
  require spans.has(holder), holder.start <= from <= to <= holder.end
  claim held_among_first(spans, to) == held_among_first(spans, from) + to - from

  if from < to { all_held(spans, holder, from, to - 1) }
}

// Counts the words that the spans hold, in a proposal of `size` words.
pub fn count_once(spans: [Span], size: Size) -> Size {
  require every span in spans { span.end <= size }
  claim result == held_among_first(spans, size)

  // No overlap makes an answer longer than the proposal, and none hides a long passage.
  claim result <= size
  claim every span in spans { span.end - span.start <= result }

  var in_order = copy spans, total = 0, reached = 0
  in_order.sort_by_int(span => span.start)
  for at, span in in_order {
    invariant 0 <= total <= reached <= size and total == held_among_first(spans, reached)
    invariant every done in in_order[..at] {
      done.end <= reached and done.end - done.start <= total
    }

    invariant every later in in_order[at..] { reached - later.start <= total }

    if span.end <= reached { continue }
    from = max(span.start, reached)
    if reached < from {
      proof none_held(spans, reached, from)
    }

    proof all_held(spans, span, from, span.end)
    total += span.end - from
    reached = span.end
  }

  total
}

// They're in order, and no two overlap or touch.
pub spec fn are_apart(spans: [Span]) -> Bool {
  every at, span in spans {
    every earlier in 0..at { spans[earlier].end < span.start }
  }
}

// Makes one of the spans that overlap or touch, and puts them in order.
pub fn joined(spans: [Span]) -> List<Span> {
  claim are_apart(result)
  claim every position: Int { is_held(result, position) == is_held(spans, position) }

  var in_order = copy spans, pieces = List<Span>()
  in_order.sort_by_int(span => span.start)
  for at, span in in_order {
    invariant every position: Int {
      is_held(pieces, position) == is_held(in_order[..at], position)
    }

    invariant if pieces.last() is some(last) {
      every later in in_order[at..] { last.start <= later.start }
    }

    if edit pieces.last() is some(last) and span.start <= last.end {
      last.end = max(last.end, span.end)
    } else {
      pieces.push(span)
    }
  }

  pieces
}

pub fn has_position(spans: [Span], position: Size) -> Bool {
  proved require are_apart(spans)
  claim result == is_held(spans, position)

  spans.get(spans.partition_point(span => span.end <= position)) is some(next)
    and next.start <= position
}

fn count_pairs(pairs: [(Size, Size)]) -> Size {
  count_once(pairs.map(((start, end)) => Span { start, end }), 20)
}

expect count_pairs([]) == 0
expect count_pairs([(3, 3)]) == 0
expect count_pairs([(5, 9), (0, 2), (5, 9)]) == 6
expect count_pairs([(0, 10), (2, 3), (8, 12), (12, 20)]) == 20
