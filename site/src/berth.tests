// A phone of 375 by 553, with an answer 170 high and its giver this far down.
fn phone(top: Int) -> Layout {
  Layout {
    window: Box { left: 0, top: 0, right: 375, bottom: 553 },
    picture: Box { left: 0, top: 0, right: 375, bottom: 321 },
    transport: Box { left: 10, top: 497, right: 365, bottom: 553 },
    speaker: Box { left: 180, top, right: 190, bottom: top + 10 },
    width: 359,
    height: 170,
  }
}

test "the usual berth is away from the speaker, and stays while he's near the middle or far off" {
  before = each(Berth.high, Berth.low)
  expect usual_after(before, 400.0, 0.41) == :low and usual_after(before, 400.0, 0.49) == :high
  for down in [F32(0.42), 0.48] { expect usual_after(before, 100.0, down) == before }
  for down in [F32(0.1), 0.9] { expect usual_after(before, 401.0, down) == before }
}

test "an answer has its usual berth wherever it fits, and goes over the panel where it doesn't" {
  expect phone(182).choose(:high, none) == :high and phone(181).choose(:high, none) == :over_panel
  expect phone(85).choose(:low, none) == :low and phone(86).choose(:low, none) == :over_panel
}

test "an answer doesn't hop to and fro while its giver strolls along its edge" {
  var berth = Berth.high, visited = List<Berth>()
  for top in [190, 180, 190, 180, 200, 210] {
    berth = phone(top).choose(:high, berth)
    visited.push(berth)
  }

  expect visited == [:high, :over_panel, :over_panel, :over_panel, :over_panel, :high]
}
