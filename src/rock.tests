type Scatter = [(i8, i8); 4]

test "however the nodes try to jump, the outline stays clear of a spike" (jumps: List<Scatter>) {
  spike = geometry.sides([point(10.1, 5.0), point(20.0, 5.1), point(10.3, -9.0), point(30.0, 5.0)])
  walls = Rock(spike, 10.0)
  var outline: List<Point> = [
    point(0.0, 0.0),
    point(10.0, 0.0),
    point(10.0, 10.0),
    point(0.0, 10.0),
  ]
  var pushes = Pushes {}
  for jump in jumps {
    survey = walls.survey(outline)
    for _ in 0..steps_per_survey {
      var next = List.filled_by(
        4,
        node => outline[node] + point(F64(jump[node].0), F64(jump[node].1)) / 50.0,
      )
      contacts = survey.contacts(outline)
      survey.deflect(contacts, outline, edit next, [1.0; 4], edit pushes)
      survey.cut_short(contacts, outline, edit next)
      outline = next
      expect geometry.sides(outline).all(edge => spike.all(face => edge.gap_to(face) > 0.009))
    }
  }
}

test "an outline that's pressed on a floor slides along it" {
  floor = Rock([Segment { from: point(-99.0, 0.2), to: point(99.0, 0.2) }], 10.0)
  outline = [point(0.0, 0.0), point(-5.0, -9.0), point(5.0, -9.0)]
  var next = outline.map(corner => corner + point(0.05, 0.05)), pushes = Pushes {}
  survey = floor.survey(outline)
  contacts = survey.contacts(outline)
  survey.deflect(contacts, outline, edit next, [1.0; 3], edit pushes)
  survey.cut_short(contacts, outline, edit next)
  expect geometry.distance(next[0], point(0.05, 0.0)) < 1e-9
  expect pushes.total > 0.0 and pushes.pinch() < 1e-9
}
