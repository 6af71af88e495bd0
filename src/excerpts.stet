// Finds the part of the clean copy that each passage could add to a response.
import unicode
import ./draft { Draft, Passage }
import ./figures
import ./plain
import ./proposal { held_by }
import ./reading { Reading }
import ./spans { Span }
import ./tags
import ./words { Word, are_in_order, is_letter_or_digit }

// A pointer is worded if its text has a letter or a digit.
pub data Excerpt { stretch: Span, is_worded_pointer: Bool }

pub data Excerpts {
  masked: Text,        // what they're cut from, as `plain.mask_markup` gives it
  all: List<Excerpt>,  // one for each passage, in the same order
}

// The passage's bytes, with the rest of any word that a mark cuts, and a figure's signs. It takes
// in the white space that follows, so two stretches touch if there's nothing else between them.
fn stretch_of(passage: Passage, words: [Word], clean: Str, shown: Str) -> Span {
  proved require are_in_order(words)
  claim result.start <= passage.start and passage.end <= result.end

  span = held_by(passage, words)
  var start = passage.start, end = passage.end
  if span.start < span.end {
    (from, to) = (words[span.start].extent(clean).0, words[span.end - 1].extent(clean).1)
    start = min(start, figures.start_with_signs(shown, from))
    end = max(end, tags.past_name(clean, figures.end_with_sign(shown, to)))
  }

  (spaces, _) = unicode.split_prefix_where(clean[end..], c => c.is_space())
  Span { start, end: end + spaces.size }
}

fn excerpt_of(passage: Passage, words: [Word], clean: Str, shown: Str) -> Excerpt {
  proved require are_in_order(words)

  Excerpt {
    stretch: stretch_of(passage, words, clean, shown),
    is_worded_pointer: passage.target is not none
      and clean[passage.start..passage.end].chars.any(c => is_letter_or_digit(c)),
  }
}

pub fn Excerpts.new(reading: Reading, marked: Draft) -> Excerpts {
  claim result.all.size == marked.passages.size and every at, passage in marked.passages {
    result.all[at].stretch.start <= passage.start and passage.end <= result.all[at].stretch.end
  }

  masked = plain.mask_markup(marked.clean, reading.lines)

  // A response keeps its HTML, but a figure's signs are looked for as a reader would see them.
  shown = tags.as_shown(masked)
  all = marked.passages.map(passage => excerpt_of(passage, reading.words, marked.clean, shown))
  Excerpts { masked, all }
}
