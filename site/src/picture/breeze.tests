test "a north wind carries the wisps south" {
  var breeze = Breeze {}
  before = breeze.wisps(0)[0].at
  breeze.blow(Wind { bearing: 0 }, 1)
  expect (breeze.wisps(0)[0].at - before - vec2(0, 5)).length() < 0.01
}
