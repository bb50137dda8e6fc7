test "only a better time replaces a scene's best" {
  var records = Records()
  records.enter(:nested, 70)
  for (lasted, best) in [(500, 500), (499, 500), (500, 500), (501, 501)] {
    records.enter(:bare, lasted)
    expect Scene.all.map(scene => records.best(scene)) == [none, none, 70, best]
  }
}

test "times that were saved earlier are still found under their scenes" {
  records = json.decode<Records>(`{"ticks":{"bare":4,"nested":3,"divided":2,"icehouse":1}}`)
  expect [Scene.icehouse, :divided, :nested, :bare].map(scene => records.best(scene))
    == [1, 2, 3, 4]
}

test "only a verdict with more stars replaces a scene's" {
  var award = Award()
  for (stars, most) in [(2, 2), (1, 2), (3, 3), (1, 3)] {
    award.enter(Verdict { stars: Stars(stars), swan_left: 50, work_spent: 0 })
    expect award.stars == most
  }
}
