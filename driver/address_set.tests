type Address = Int where 0 <= it < 24

test "a set agrees with a flag for each address" (intervals: List<(Address, Address)>) {
  var addresses = AddressSet.new(), flags = [false; 24]
  for (start, end) in intervals {
    addresses.add(start, end)
    for address in start..end { flags[address] = true }
  }

  for start in 0..24 {
    for end in start + 1..=min(start + 4, 24) {
      expect addresses.touches(start, end) == flags[start..end].has(true)
    }

    change = flags[start..].find(not flags[start]) else (24 - start)
    expect addresses.next_change(start, 24) == start + change
  }
}
