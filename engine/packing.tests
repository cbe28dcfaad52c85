test "statements come back as they were" (body: List<Statement>) {
  expect Packed(body).statements() == body
}

test "statements can nest more deeply than std's Bytes allows" {
  var expression: Expression = :variable("x")
  for _ in 0..1000 { expression = :size(expression) }
  body: List<Statement> = [:give([expression])]
  expect Packed(body).statements() == body
}
