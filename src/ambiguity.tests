expect repeats([(1, 2), (2, 1), (1, 2), (0, 0), (2, 1), (1, 2)]) == [[0, 2, 5], [1, 4]]
expect repeats([]).is_empty()
expect number_paths([["a", ""], ["", "a"], ["a", ""], ["a", "a"]]) == [0, 1, 0, 3]
