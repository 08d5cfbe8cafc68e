import ./fixtures { entry }

test "a sound header's ranges may touch, have padding, be odd and come in any order" {
  (first, second, payload_size) =
    each((entry(1, 0, 2), entry(2, 4, 1), 6), (entry(1, 7, 1), entry(2, 1, 2), 20))

  check_possible([first, second], payload_size)
  check_no_gap([first, second], payload_size)
}

test "each fault names its sensors" {
  expect check_possible([], 4) fails :no_sensors
  expect check_possible([entry(1, 0, 1), entry(2, 2, 0)], 4) fails :zero_count(2)
  expect check_possible([entry(1, 0, 1), entry(2, 3, 1)], 4) fails :past_payload(2, 5, 4)
  expect check_possible([entry(1, 0, 2, interval: 0)], 4) fails :zero_interval(1)
  expect check_possible([entry(1, 3, 1), entry(2, 8, 1), entry(3, 0, 2)], 10) fails :overlap(3, 1)

  twice = [entry(1, 0, 1), entry(2, 2, 1), entry(1, 4, 1)]
  expect check_possible(twice, 6) fails :duplicate_sensor(1)
}

test "padding is counted from the range that ends last, wherever it's listed" {
  (near, far) = (entry(1, 0, 45), entry(2, 100, 2))
  entries = each([near, far], [far, near])
  check_no_gap(entries, each(104..=115))
  expect check_no_gap(entries, 116) fails :gap_at_end(12)
  expect check_no_gap(entries, 1 << 40) fails :gap_at_end(count) and count == (1 << 40) - 104
}

test "a gap at the end is given before an earlier one" {
  (near, far) = (entry(1, 0, 9), entry(2, 100, 2))
  entries = each([near, far], [far, near])
  expect check_no_gap(entries, each(104..=115)) fails :gap_before(82, 2)
  expect check_no_gap(entries, 116) fails :gap_at_end(12)
}

test "otherwise the gap that's given is the payload's first of 12 bytes, wherever it's listed" {
  ranges = [entry(1, 11, 1), entry(2, 25, 1), entry(3, 100, 1)]
  order = each([0, 1, 2], [2, 1, 0], [2, 0, 1])
  expect check_no_gap(order.map(at => ranges[at]), 102) fails :gap_before(12, 2)
}

test "a gap before the first range counts, and smaller gaps aren't added together" {
  expect check_no_gap([entry(1, 12, 1)], 14) fails :gap_before(12, 1)
  check_no_gap([entry(1, 11, 1), entry(2, 24, 1), entry(3, 37, 1)], 50)
}

test "a lone sample needs no interval" { check_possible([entry(1, 0, 1, interval: 0)], 2) }

test "the end of a range doesn't wrap around" {
  farthest = entry(1, 0xffff_ffff, 0xffff)
  expect check_possible([farthest], 1 << 20) fails :past_payload(1, 0x1_0001_fffd, _)
}

test "three ranges are possible exactly when each of their bytes exists, and is theirs alone" {
  first = entry(1, u32(each(0..7)), each(1, 2))
  second = entry(2, u32(each(0..7)), each(1, 3))
  entries = [first, second, entry(3, 4, 1)]
  var owners = [0; 12]
  for listed in entries {
    for byte in 0..2 * Int(listed.count) { owners[listed.offset + byte] += 1 }
  }

  if owners.all(n => n <= 1) and owners[9..].all(n => n == 0) {
    check_possible(entries, 9)
  } else {
    expect check_possible(entries, 9) fails :overlap(_, _) | :past_payload(_, _, _)
  }
}
