test "only a better time replaces a scene's best" {
  var times = BestTimes()
  times.enter(:nested, 70)
  for (lasted, best) in [(500, 500), (499, 500), (500, 500), (501, 501)] {
    times.enter(:bare, lasted)
    expect Scene.all.map(scene => times.best(scene)) == [none, none, 70, best]
  }
}

test "saved times are found under their scenes' names" {
  times = json.decode<BestTimes>(`{"ticks":{"bare":4,"nested":3,"divided":2,"icehouse":1}}`)
  expect [Scene.icehouse, :divided, :nested, :bare].map(scene => times.best(scene)) == [1, 2, 3, 4]
}

test "only a verdict with more stars replaces a scene's" {
  var best = BestStars()
  for (stars, most) in [(2, 2), (1, 2), (3, 3), (1, 3)] {
    best.enter(Verdict { stars: Stars(stars), swan_left: 50, work_spent: 0 })
    expect best.stars == most
  }
}
