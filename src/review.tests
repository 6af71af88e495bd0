import ./helpers { reviewed }

fn standings(asked: Str, source: Str) -> List<(Status, Size)> {
  reviewed(asked, source).found.standings.map(standing => (standing.status, standing.words))
}

fn faults(asked: Str, source: Str) -> List<Fault> {
  reviewed(asked, source).found.faulty_marks.map(mark => mark.fault)
}

test "a question counts the words of its parts, and shared words once" {
  source = `{{answer 1}}a {{answer 1.1}}b {{answer 1.2}}c{{end 1.1}}{{end 1}} d{{end}} e`
  expect standings("1\n1.1\n1.2", source) == [(:covered, 4), (:covered, 2), (:covered, 2)]
  expect reviewed("1\n1.1\n1.2", source).found.total_words == 5
}

test "an optional part isn't needed, and isn't enough" {
  asked = "1\n1.1\n1.2 \{\{optional}}\n2\n2.1 \{\{optional}}"
  expect standings(asked, `{{answer 1.1, 2.1}}a{{end}}`)
    == [(:covered, 1), (:covered, 1), (:missing, 0), (:partial, 1), (:covered, 1)]
}

test "the words that a pointer leads to count unless the client says not" {
  source = `{{answer 1}}a b c{{end}} {{answer 2 see 1}}See 1.{{end}} {{answer 3 see 2}}{{end}}`
  expect standings("1\n2\n3", source) == [(:covered, 3), (:covered, 5), (:covered, 5)]
  expect standings("pointers: skip\n1\n2\n3", source)
    == [(:covered, 3), (:covered, 2), (:covered, 0)]
  expect reviewed("1\n2\n3", source).found.standings[2].locations
    == [Location { section: none, first_line: 1, last_line: 1 }]
}

test "a pointer's own words answer nothing" {
  source = `{{answer 1 see 2}}See 2.{{end}} {{answer 2 see 1}}See 1.{{end}}`
  expect standings("1\n2", source) == [(:missing, 4), (:missing, 4)]
  expect faults("1\n2", source) == [:target_in_circle, :target_in_circle]
}

test "each fault of a mark" {
  expect faults("1", `{{answer 9}}a{{end}} {{answer 1}}{{end}} {{answer 1 see 9}}b{{end}}`)
    == [:unknown_question, :no_answer, :unknown_target]
  expect faults("1\n2", `{{partial 1 see 2}}{{end}}`) == [:target_missing]
  expect faults("1\n2", `{{answer 1 see 2}}{{end}} {{partial 2}}a{{end}}`) == [:target_partial]
  expect faults("1\n2", `{{partial 1 see 2}}{{end}} {{partial 2}}a{{end}}`) == []
}
