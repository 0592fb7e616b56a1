import ./pastry { laminated }

test "sound sheets are judged by how many there are" {
  expect judge(laminated([:letter], 12)) == :heavy
  expect judge(laminated([:book, :letter], 12)) == :coarse
  expect judge(laminated([:letter, :letter, :letter], 12)) == :honeycomb
  expect judge(laminated([:book, :book, :letter], 12)) == :honeycomb
  expect judge(laminated([:half, :letter, :letter, :letter], 12)) == :honeycomb
  expect judge(laminated([:letter, :letter, :letter, :letter], 12)) == :overfolded
}

test "spoiled sheets are blamed on what spoiled them" {
  expect judge(laminated([:letter, :letter, :letter], 3)) == :shattered
  expect judge(laminated([:letter, :letter, :letter], 24)) == :smeared
}
