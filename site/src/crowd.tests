import ./helpers { level }

test "a visitor is drawn short of their panel's middle before the beat, and past it after" {
  panels = [level(0, 0).front(), level(1, 0).front(), level(2, 0).front()]
  places = [-0.4, 0.0, 0.3].map(progress => pose_on(panels, panels[1], progress).at.coordinates())
  expect places == ["110 -25", "150 -25", "180 -25"]
}
