fn with_sizes(sizes: [Size]) -> FreeRuns {
  var free = FreeRuns.new()
  for run, size in sizes { free.add(u32(run), size) }
  free
}

test "a small request leaves the large runs whole" {
  free = with_sizes([1000, 3, 16, 1 << 56])
  expect free.pick(2) == 1 and free.pick(4) == 2 and free.pick(16) == 2 and free.pick(17) == 0
  expect free.pick(1 << 56) == 3
}

test "a request that no run can hold starts with a large one" {
  expect with_sizes([3, 40, 9]).pick(50) == 1
}

test "every run is offered once, whichever was removed first" {
  sizes: List<Size> = [4, 5, 6, 7, 100]
  first = each(0..sizes.size)
  var free = with_sizes(sizes), removed: List<Int> = [first]
  free.remove(u32(first), sizes[first])
  while free.pick(1) is some(run) {
    free.remove(run, sizes[run])
    removed.push(run)
  }

  expect removed.sorted() == [0, 1, 2, 3, 4]
}
