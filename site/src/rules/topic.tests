fn name_of(dye: Dye, number: Int) -> Text {
  Topic { place: Cell { x: 0, y: 0 }, dye, number }.name()
}

test "a name is the color, with a Roman numeral after the first" {
  expect [1, 2, 3, 4, 9, 14, 48, 99, 1176].map(number => name_of(:mint, number)).join(", ")
    == "Mint, Mint II, Mint III, Mint IV, Mint IX, Mint XIV, Mint XLVIII, Mint XCIX, Mint MCLXXVI"
}

test "names that differ are spelled differently, even if every cell has a rumor of one color" {
  names = Dye.all.flat_map(dye => List.filled_by(grid.cell_count, k => name_of(dye, k + 1)))
  expect Set.of(names).size == Dye.all.size * grid.cell_count
}
