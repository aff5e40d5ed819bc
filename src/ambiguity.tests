import ./heading { Name }

expect equal_groups([(1, 2), (2, 1), (1, 2), (0, 0), (2, 1), (1, 2)]) == [[0, 2, 5], [1, 4]]
expect equal_groups([]).is_empty()

test "lines share a number just when their tiers and texts are the same" {
  (region, town) = (Name { tier: "region", text: "a" }, Name { tier: "town", text: "a" })
  expect number_paths([[region], [town], [region], [region, town]]) == [0, 1, 0, 3]
}
