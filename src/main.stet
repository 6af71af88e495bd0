// coverage QUESTIONS DRAFT
//
// Only this module reads or writes files.
import cli
import io
import system
import ./draft
import ./gaps
import ./mistake { Mistake }
import ./request
import ./review

// Checks that a proposal answers each of the client's questions, within their word limits.
// Exits with 0 if there are no gaps, and with 1 if there are.
data Options {
  questions: cli.File,  // the client's questions, and their rules for counting words
  draft: cli.File,      // the proposal, with its marks and notes
}

Options is cli.Cli { questions as "QUESTIONS", draft as "DRAFT" }

// Each holds the message for the user.
type Failure = bad_input(Text) | write_failed(Text)

fn read_source(file: cli.File) -> Text {
  bytes = io.read(file.path()) catch e { fail Failure.bad_input(e.unquoted()) }

  // UTF-16 can pass for UTF-8, and its notes would go unnoticed. It always has zero bytes.
  text = (if bytes.has(0) { none } else { bytes.utf8() })
    else fail Failure.bad_input("{file.text()}: save this as plain text or Markdown, in UTF-8")
  text.trim_prefix("\u{feff}")
}

fn mistake_in(file: cli.File, found: Mistake) -> Failure {
  :bad_input("{file.text()}:{found.line}: {found.message}")
}

// Returns whether the proposal is free of gaps.
fn run(options: Options) -> Bool {
  questions_source = read_source(options.questions)
  draft_source = read_source(options.draft)
  client = request.parse(questions_source) catch e { fail mistake_in(options.questions, e) }
  marked = draft.parse(draft_source) catch e { fail mistake_in(options.draft, e) }

  found = review.assess(client, marked)
  all_gaps = gaps.find_gaps(client, found)
  report = gaps.report(all_gaps, client.questions.all, found)
  io.with_stdout(add => add(report)) catch e { fail Failure.write_failed(e.unquoted()) }
  all_gaps.is_empty()
}

fn report_error(exit_code: u8, message: Str) -> u8 {
  io.report(exit_code, "coverage: {system.unquoted_line(message)}")
}

fn main() -> u8 {
  options = cli.read<Options>("coverage") catch e { return cli.report(e) }
  is_ready = run(options) catch failure {
    return match failure {
      :bad_input(message) => report_error(2, message)
      :write_failed(message) => report_error(3, message)
    }
  }

  if is_ready { 0 } else { 1 }
}
