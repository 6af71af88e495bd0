const full = Answer { is_full: true, content: :real_answer }
const partial = Answer { is_full: false, content: :real_answer }

fn see(target: Size) -> Answer { Answer { is_full: true, content: :pointer(target) } }
fn leaf(answers: [Answer]) -> Entry { Entry { required_parts: [], answers } }
fn covered_among(questions: [Entry]) -> List<Size> { find_covered(questions).keys().sorted() }

test "only a full and real answer covers a question" {
  empty = Answer { is_full: true, content: :no_answer }
  expect covered_among([leaf([]), leaf([partial, partial]), leaf([empty]), leaf([partial, full])])
    == [3]
}

test "a question with required parts is covered by them, and never without them" {
  expect covered_among([Entry { required_parts: [1, 2], answers: [] }, leaf([full]), leaf([full])])
    == [0, 1, 2]
  expect covered_among([Entry { required_parts: [1, 2], answers: [full] }, leaf([full]), leaf([])])
    == [1]
}

test "pointers are followed in both directions" {
  expect covered_among([leaf([see(3)]), leaf([full]), leaf([see(1)]), leaf([see(2)])])
    == [0, 1, 2, 3]
}

test "a pointer is no better than its mark, or than what it leads to" {
  in_part = Answer { is_full: false, content: :pointer(0) }
  expect covered_among([leaf([full]), leaf([in_part]), leaf([partial]), leaf([see(2)])]) == [0]
}

test "a circle covers nothing, unless it has a way out" {
  expect covered_among([leaf([see(0)]), leaf([see(2)]), leaf([see(1)])]) == []
  expect covered_among([Entry { required_parts: [1], answers: [full] }, leaf([see(0)])]) == []
  expect covered_among([leaf([partial, see(1)]), leaf([partial, see(0)])]) == []
  expect covered_among([leaf([see(1)]), leaf([see(0), see(2)]), leaf([full])]) == [0, 1, 2]
}
