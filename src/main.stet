// coverage QUESTIONS DRAFT [--out FOLDER] [--show NUMBER] [--only NUMBERS]
//
// Only this module reads or writes files.
import cli
import io
import system
import ./answer_table
import ./clean_copy { wording }
import ./draft
import ./gaps
import ./layout
import ./leftovers
import ./marks
import ./mistake { Mistake }
import ./request { Request }
import ./responses
import ./review
import ./selection { Verdict }

// Nothing is replaced or removed until it's known not to be an input.
claim before io.save(saved, _) { refuse_if_input(output: saved) returned _ }
claim before io.remove(removed, _) { refuse_if_input(output: removed) returned _ }
claim never uses files except [files.read, io.make_folders, io.lock, io.save, io.remove]
claim never uses io.save except [save_outputs]

// Checks that a proposal answers each of the client's questions, within their limits.
// Exits with 0 if there are no gaps, and with 1 if there are.
data Options {
  questions: cli.File,  // the client's questions, and their rules for counting
  draft: cli.File,      // the proposal, with its marks and notes
  out: cli.File?,       // write proposal.md, answers.md, responses.txt and gaps.txt in this folder
  show: Text?,          // print this question's response, and send the gaps to standard error
  only: List<Text>,     // list only the gaps of these questions and their parts, as in 2,4b
}

Options is cli.Cli {
  questions as "QUESTIONS",
  draft as "DRAFT",
  out as "-o --out FOLDER",
  show as "--show NUMBER",
  only as "--only NUMBERS"
}

// Each holds the message for the user.
type Failure = bad_input(Text) | write_failed(Text)

fn read_source(file: cli.File) -> Text {
  bytes = io.read(file.path()) catch e { fail Failure.bad_input(e.unquoted()) }

  // UTF-16 can pass for UTF-8, and its notes would go unnoticed. It always has zero bytes.
  text = (if bytes.has(0) { none } else { bytes.utf8() })
    else fail Failure.bad_input("{file.text()}: save this as plain text or Markdown, in UTF-8")
  text.trim_prefix("\u{feff}")
}

fn mistake_in(file: cli.File, found: Mistake) -> Failure {
  :bad_input("{file.text()}:{found.line}: {found.message}")
}

fn find_question(number: Str, options: Options, client: Request) -> Size {
  client.questions.find(number)
    else fail Failure.bad_input("{options.questions.text()} has no question {number}")
}

fn question_to_show(options: Options, client: Request) -> Size? {
  find_question(try options.show, options, client)
}

fn questions_to_list(options: Options, client: Request) -> List<Size>? {
  if options.only.is_empty() { return none }
  var named = List<Size>()
  for list in options.only {
    numbers = list.split(',').map(number => number.trim()).filter(number => not number.is_empty())
    if numbers.is_empty() {
      fail Failure.bad_input("--only needs numbers, as in --only 2,4b")
    }

    for number in numbers { named.push(find_question(number, options, client)) }
  }

  named
}

fn refuse_if_input(output: Path, options: Options) {
  claim if succeeds {
    io.is_same_file(output, options.questions.path()) returned false
      and io.is_same_file(output, options.draft.path()) returned false
  }

  for input in [options.questions, options.draft] {
    if io.is_same_file(output, input.path()) {
      fail Failure.bad_input("{input.text()} would be overwritten, so choose another --out")
    }
  }
}

data Outputs { proposal: Str, answers: Str, responses: Str, gaps: Str }

fn proposal_path(folder: Path) -> Path { "{folder}/proposal.md" }

fn save_outputs(folder: Path, outputs: Outputs, options: Options) {
  claim if succeeds { io.save(proposal_path(folder), outputs.proposal) returned _ }

  proposal_file = proposal_path(folder)
  answers_file: Path = "{folder}/answers.md"
  responses_file: Path = "{folder}/responses.txt"
  gaps_file: Path = "{folder}/gaps.txt"
  io.make_folders(folder)
  _lock = io.lock("{folder}/")
  refuse_if_input(proposal_file, options)
  refuse_if_input(answers_file, options)
  refuse_if_input(responses_file, options)
  refuse_if_input(gaps_file, options)

  // If this is cut short, an old "No gaps" must not be left beside a new proposal.
  io.remove(gaps_file)
  io.save(proposal_file, outputs.proposal)
  io.save(answers_file, outputs.answers)
  io.save(responses_file, outputs.responses)
  io.save(gaps_file, outputs.gaps)
}

// Returns whether the user was told that there are no gaps.
fn run(options: Options) -> Bool {
  claim if succeeds and result {
    any request.parse(asked) returned client {
      any draft.parse(source) returned marked {
        read_source(options.questions) returned asked
          and read_source(options.draft) returned source
          and gaps.is_acceptable(client, review.assess(client, marked))
          and (not options.only.is_empty() or gaps.is_ready(client, review.assess(client, marked)))
          and leftovers.find(marked.clean, layout.lines_of(marked.clean)).is_empty()
      }
    }
  }

  // What's shown is the very response whose characters were counted.
  claim if succeeds and options.show is some(number) {
    any review.assess(client, _) returned found {
      client.questions.find(number) is some(at)
        and io.printed() == responses.with_newline(found.responses.text(at)).bytes
    }
  }

  claim before save_outputs(_, outputs, _) {
    any read_source(file) returned source {
      file == options.draft and wording(outputs.proposal) == wording(marks.for_client(source))
    }
  }

  // gaps.txt has the full list, whichever questions are chosen.
  claim before save_outputs(_, outputs, _) {
    any review.assess(client, marked) returned found {
      outputs.gaps
        == gaps.report(gaps.find_gaps(client, marked, found), client.questions.all, found)
    }
  }

  questions_source = read_source(options.questions)
  draft_source = read_source(options.draft)
  client = request.parse(questions_source) catch e { fail mistake_in(options.questions, e) }
  marked = draft.parse(draft_source) catch e { fail mistake_in(options.draft, e) }
  shown = question_to_show(options, client)
  chosen = questions_to_list(options, client)

  found = review.assess(client, marked)
  all_gaps = gaps.find_gaps(client, marked, found)
  full_report = gaps.report(all_gaps, client.questions.all, found)
  if options.out is some(folder) {
    answers = answer_table.render(client.questions.all, found)
    to_paste = found.responses.render(client.questions.all)
    outputs = Outputs { proposal: marked.clean, answers, responses: to_paste, gaps: full_report }
    save_outputs(folder.path(), outputs, options) catch io.Error(e) {
      fail Failure.write_failed(e.unquoted())
    }
  }

  Verdict { report, is_clear } = if chosen is some(named) {
    own_gaps = selection.gaps_of(named, all_gaps, client.questions, marked, found)
    selection.verdict_on(own_gaps, all_gaps, client.questions, found)
  } else {
    Verdict { report: full_report, is_clear: all_gaps.is_empty() }
  }

  output = if shown is some(at) { responses.with_newline(found.responses.text(at)) } else { report }
  io.with_stdout(add => add(output)) catch e { fail Failure.write_failed(e.unquoted()) }
  if shown is not none { io.print_error(report.trim_suffix("\n")) }
  is_clear
}

fn report_error(exit_code: u8, message: Str) -> u8 {
  io.report(exit_code, "coverage: {system.unquoted_line(message)}")
}

fn main() -> u8 {
  // It also exits with 0 for --help, which reviews nothing.
  claim if result == 0 and run called { run returned true }

  options = cli.read<Options>("coverage") catch e { return cli.report(e) }
  is_clear = run(options) catch failure {
    return match failure {
      :bad_input(message) => report_error(2, message)
      :write_failed(message) => report_error(3, message)
    }
  }

  if is_clear { 0 } else { 1 }
}
