fn cut_off_by(out: [Line]) -> List<Station> {
  connected = connected_stations(out)
  Station.all.filter(station => not connected.has(station))
}

test "no single line cuts anyone off" { expect connects_everyone([each(Line.all)]) }

test "two lines that are harmless alone cut off the town between them" {
  expect cut_off_by([:l1, :l2]) == [:alder]
}

test "three lines can cut off towns that no two of them do" {
  expect cut_off_by([:l9, :l11, :l12]) == [:fernlea, :gorsey]
  expect connects_everyone([:l9, :l11])
  expect connects_everyone([:l9, :l12])
  expect connects_everyone([:l11, :l12])
}

test "either intake can reach every town" {
  expect connects_everyone([:l1, :l5, :l9])
  expect connects_everyone([:l4, :l7, :l15])
}

test "with every line out, only the intakes are left" {
  expect connected_stations(Line.all) == [:highmoor, :saltend]
}
