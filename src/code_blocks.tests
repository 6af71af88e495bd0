import ./helpers { answering }

test "an item's code ends at its fence, even if the indent was lost" {
  code = each("b\n```", "# b\n  ```", "  b\n```")
  expect answering("- ```\n{code}\n# h") == "b"
}

test "code that's left open in an item isn't closed by later code" {
  later =
    each("\n```\nb\n```", "- ```\n  b\n  ```", "# h\n\n```\nb\n```", "> # h\n\nb", "h\n===\nb")
  expect answering("- ```\n  b\n{later}\n# h") == "b b"
}

test "code that ends with its quotation also ends its paragraph and its table" {
  expect answering("> ```\n> b\n===") == "b"
  expect answering("> ```\n> b\nh\n===") == "b"
  expect answering("> ```\n> | b |\n|---|") == "b"
  expect answering("> ```\n> | b |\n| h |\n|---|") == "b"
}
