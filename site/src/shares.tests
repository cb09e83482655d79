const three_pens: List<List<Cell>> = [[0], [1, 2, 3], [4, 5]]

expect share_out(4, three_pens, :down) == [0, 2, 2]
expect share_out(4, three_pens, :up) == [1, 2, 1]
