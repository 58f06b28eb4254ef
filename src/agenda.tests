import ./window { Range }

fn square(x: Int, y: Int, size: Int) -> Region {
  Region { columns: Range { start: x, end: x + size }, rows: Range { start: y, end: y + size } }
}

fn Agenda.regions(edit self) -> List<Region> {
  var regions = List<Region>()
  while @next_job() is some(job) { regions.push(job.region) }
  regions
}

test "room for a label is left to search unless one was found there" (
  found: List<(u8, u8)>,
  x: u8,
  y: u8,
) {
  labels = found.first_items(8).map(((left, top)) => square(left, top, 40))
  var plan = Agenda(square(0, 0, 300))
  plan.add(Job { region: square(0, 0, 300) })
  for label in labels { plan.exclude(label) }
  room = square(x, y, min_region_side)
  expect plan.regions().any(region => region.contains(room))
    == not labels.any(label => label.overlaps(room))
}

test "the search stops when its effort is spent, and goes on if a label is found" {
  photo = square(0, 0, 3000)
  var plan = Agenda(photo)
  plan.add(Job { region: photo })
  for _ in 0..10 { plan.spend_on_pass(photo) }
  expect plan.next_job() is none
  plan.exclude(square(0, 0, 100))
  expect plan.regions().size == 2
}

test "a long shot waits for the other jobs" {
  var plan = Agenda(square(0, 0, 300))
  plan.add(Job { region: square(0, 0, 100), is_long_shot: true })
  plan.add(Job { region: square(100, 0, 100) })
  expect plan.regions() == [square(100, 0, 100), square(0, 0, 100)]
}
