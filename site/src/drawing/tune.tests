import ../rules/helpers { filigree }

test "Filigree's notes follow its pegs" {
  design = filigree.design
  expect notes_at(design, 1).is_empty()
  expect notes_at(design, 2).map(note => note.frequency()) == [220.0]
  expect notes_at(design, 308).map(note => Int(note.pitch)) == [1, 6, 12]
  expect notes_at(design, 362).size == 2 + 7
}
