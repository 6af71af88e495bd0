// The cross-reference table, in Markdown, which tells the client where each answer is.
import ./proposal { Location }
import ./questions { Question }
import ./review { Review, Standing }

spec fn has_line(locations: [Location], section: Text?, line: Int) -> Bool {
  any place in locations {
    place.section == section and place.first_line <= line <= place.last_line
  }
}

// Joins the locations in a section that overlap or follow on, and puts them in reading order.
fn merged(locations: [Location]) -> List<Location> {
  // The client is sent to the same lines, under the same headings.
  claim every section: Text? {
    every line: Int {
      has_line(result, section, line) == has_line(locations, section, line)
    }
  }

  var joined = List<Location>()
  in_order = locations.sorted_by(location => location.first_line)
  for at, next in in_order {
    invariant every section: Text? {
      every line: Int {
        has_line(joined, section, line) == has_line(in_order[..at], section, line)
      }
    }

    invariant if joined.last() is some(last) {
      every later in in_order[at..] { last.first_line <= later.first_line }
    }

    if edit joined.last() is some(last)
        and last.section == next.section
        and next.first_line <= last.last_line + 1 {
      last.last_line = max(last.last_line, next.last_line)
    } else {
      joined.push(next)
    }
  }

  joined
}

fn describe(location: Location) -> Text {
  lines = if location.first_line == location.last_line {
    "line {location.first_line}"
  } else {
    "lines {location.first_line}–{location.last_line}"
  }

  if location.section is some(title) and not title.is_empty() { "{title}, {lines}" } else { lines }
}

// A heading is Markdown, so its bars may have been escaped already.
fn row(cells: [Text]) -> Text {
  escaped = cells.map(cell => cell.replace(`\|`, "|").replace("|", `\|`))
  "| {escaped.join(" | ")} |\n"
}

// The question's parts, and the questions that it points to. The client is never sent to one that
// has no answer.
fn see_also(at: Size, parts: [Size], standings: [Standing]) -> List<Size> {
  claim every other, standing in standings {
    result.has(other)
      == (other != at
        and standing.status != :missing
        and (parts.has(other) or standings[at].targets.has(other)))
  }

  Set.of(parts + standings[at].targets)
    .keys()
    .filter(other => other != at and standings[other].status != :missing)
}

fn limit_cell(limit: Size?) -> Text {
  if limit is some(amount) { "{amount}" } else { "" }
}

fn cells_for(at: Size, asked: [Question], standings: [Standing]) -> List<Text> {
  question = asked[at]
  standing = standings[at]
  related = see_also(at, question.parts, standings)
  [
    question.number,
    if question.is_optional { "{question.wording} (optional)" } else { question.wording },
    standing.status.label,
    merged(standing.locations).map(location => describe(location)).join("; "),
    related.map(other => asked[other].number).join(", "),
    "{standing.words}",
    limit_cell(question.word_limit),
  ]
}

pub fn render(asked: [Question], found: Review) -> Text {
  shows_characters = asked.any(question => question.character_limit is not none)
  var head: List<Text> = ["No.", "Question", "Status", "Where", "See", "Words", "Limit"]
  var rule = "|---|---|---|---|---|--:|--:|"
  if shows_characters {
    head += ["Characters", "Character limit"]
    rule += "--:|--:|"
  }

  var text = "{row(head)}{rule}\n"
  for at, question in asked {
    var cells = cells_for(at, asked, found.standings)
    if shows_characters {
      cells += ["{found.responses.characters(at)}", limit_cell(question.character_limit)]
    }

    text.add(row(cells))
  }

  text
}
