expect folder_for("Müller 1.5 L") == "Müller 1.5 L"
expect folder_for("..") == "__"
expect folder_for("../a\\b\n.") == "_._a_b__"

test "a long name is cut" {
  start = "a".repeat(254)
  expect folder_for(start + "bc") == start + "b"
  expect folder_for(start + each("é", " b")) == start
  expect folder_for(start + ".b") == start + "_"
}
