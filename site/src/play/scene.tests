test "every door stands in a wall, and leads from floor to floor" {
  var dice = random.new(1)
  floor = each(Scene.all).hall(edit dice).plan
  for (cell, door) in floor.doors() {
    expect floor.is_passage(cell, door.outside)
    expect Heading.all.count(heading => floor.ahead(cell, heading) == :wall) == 2
  }
}
