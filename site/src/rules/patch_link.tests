import ./helpers { scoops }

test "a recipe is spelled in the cans' order, however it was poured" {
  expect spell([:lime, :puddle, :puddle]) == "2puddle-1lime"
  expect spell([:plum]) == "1plum"
  expect spell(scoops([(2, :lime), (12, :puddle), (2, :lime)])) == "12puddle-4lime"
}
