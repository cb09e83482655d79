import ./fixtures { census }

type Few = Int where 0 <= it < 4

type Move =
  | lift(Few, Few)
  | put_down(Few, Few)
  | knock_loose(Few)
  | settle(Few, Few)
  | set_pinned(Few, Bool)
  | move_pin(Few, Few)

fn four_beads() -> Ledger {
  Ledger.new([0, 0, 9, 18].map(hue => Kind { hue, size: :small, shine: :glossy }), 4, 4)
}

test "an ant carries a bead to a free cell, and only one at a time" {
  var book = four_beads()
  book.settle(0, 0)
  book.settle(1, 1)
  book.lift(2, 0)
  book.lift(2, 1)
  book.put_down(2, 1)
  expect book.places == [:carried(2), :lying(1), :loose, :loose]

  book.put_down(2, 3)
  expect book.cells == [none, 1, none, 0]
  expect book.jaws[2] is none
}

test "a pinned bead stays until its pin is taken out" {
  var book = four_beads()
  book.settle(3, 1)
  book.set_pinned(3, true)
  book.lift(0, 1)
  book.knock_loose(3)
  expect book.places[3] == :pinned(1)

  book.set_pinned(3, false)
  book.lift(0, 1)
  expect book.places[3] == :carried(0)
}

test "no run of moves changes the number of any kind" (moves: List<Move>) {
  var book = four_beads()
  spilled = census(book)
  for move in moves {
    match move {
      :lift(ant, cell) => book.lift(ant, cell)
      :put_down(ant, cell) => book.put_down(ant, cell)
      :knock_loose(bead) => book.knock_loose(bead)
      :settle(bead, cell) => book.settle(bead, cell)
      :set_pinned(bead, is_pinned) => book.set_pinned(bead, is_pinned)
      :move_pin(bead, cell) => book.move_pin(bead, cell)
    }

    expect census(book) == spilled
  }
}
