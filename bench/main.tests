// Each job's report is the one that the heap gave before it was tuned.

test "the server's requests end in all three ways" {
  expect server.run(300) == server.Report { freed: 214, copied: 497, waited: 15, checksum: 14_401 }
}

test "the compiler keeps its results" {
  expect compiler.run(2, tree_size: 5000)
    == compiler.Report { copied: 4000, checksum: 12_497_749_500 }
}

test "the editor's cursor visits the whole history" {
  expect editor.run(2, steps: 200) == editor.Report { moves: 1683, checksum: 247_117 }
}
