test "seven children and four desks are drawn, each at its seat" {
  scene = Scene()
  feet =
    of_class(scene, scene.posture()).map(figure => figure[0].path[0].toward(figure[0].path[3], 0.5))
  expect feet.map(at => at.x.round().to_int_clamped())
    == [-160, -112, -64, 0, 64, 112, 160, -140, -86, 86, 140]
  expect feet.all(at => -6.0 < at.y < -3.0)
}
