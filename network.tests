const coast = Line { name: "coast", sections: ["pier"], allowance: 600, windows: [] }
const inland = Line { name: "inland", sections: ["moor"], allowance: 600, windows: [] }

test "windows are put in order, and joined where they touch" {
  windows: List<Span> = [
    Span { start: 50, end: 60 },
    Span { start: 0, end: 10 },
    Span { start: 10, end: 30 },
    Span { start: 15, end: 20 },
  ]

  expect Network([Line { ..coast, windows }], []).lines[0].windows
    == [Span { start: 0, end: 30 }, Span { start: 50, end: 60 }]
}

test "names can't be repeated" {
  expect Network([coast, Line { ..inland, name: "coast" }], []) fails :repeated_line("coast")
  expect Network(
    [coast, Line { ..inland, sections: ["moor", "pier"] }],
    [],
  ) fails :repeated_section("pier")
}

test "a diversion has to be another line of the network" {
  diverted = Line { ..coast, diversion: "inland" }
  expect Network([diverted, inland], []).lines == [diverted, inland]
  expect Network([diverted], []) fails :unknown_diversion("coast", "inland")
  expect Network([Line { ..coast, diversion: "coast" }], []) fails :own_diversion("coast")
}

test "a diversion pairs two lines both ways" {
  diverted = Line { ..coast, diversion: "inland" }
  expect diverted.is_paired_with(inland) and inland.is_paired_with(diverted)
  expect not coast.is_paired_with(inland)
}
