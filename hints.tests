fn with_regions(count: Size) -> Hints {
  var hints = Hints.new()
  for _ in 0..count { hints.add_region() }
  hints
}

test "regions are new for one close and until the next search, even as the count wraps around" {
  var hints = with_regions(4)
  hints.latest_close = each(0, 0xffff_fffd, 0xffff_fffe, 0xffff_ffff)
  hints.start_close()
  hints.note_waiting(0)
  hints.end_search()
  hints.start_close()
  hints.note_waiting(1)
  hints.start_close()
  hints.note_waiting(2)
  hints.note_waiting(3)
  regions: List<u32> = [0, 1, 2, 3]
  expect regions.filter(region => hints.was_just_closed(region)) == [2, 3]
  expect regions.filter(region => hints.was_closed_since_last_search(region)) == [1, 2, 3]
}

test "a region is steadier than those that started to wait or gained a first anchor later" {
  var hints = with_regions(3)
  (steady, closed, anchored) = each((u32(0), u32(1), u32(2)), (1, 2, 0), (2, 0, 1))
  hints.note_survey(0)
  hints.note_waiting(closed)
  hints.note_anchor(anchored, is_first: true)
  hints.note_anchor(steady, is_first: false)
  hints.note_survey(0)
  expect hints.steadiest([0, 1, 2]) == steady
}
