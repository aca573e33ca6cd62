test "with every line in service, everyone has two paths" {
  expect impact_of([[]]).customers(:two_paths) == 32_060
  expect lifelines([]) == []
}

test "a town that has lost one of its two lines is on one path" {
  impact = impact_of([[:l1]])
  expect impact.towns(:one_path) == [:alder]
  expect impact.customers(:one_path) == 1_240
  expect impact.customers(:cut_off) == 0
  expect lifelines([:l1]) == [:l2]
}

test "two routes that share a line are one path" {
  // Birchby still has L2 and L3, but L2 leads only to Alder.
  expect impact_of([[:l1, :l8]]).towns(:one_path) == [:alder, :birchby, :crowden]
  expect lifelines([:l1, :l8]) == [:l2, :l3, :l4]
}

test "a customer who is affected on several days is counted once, at their worst" {
  impact = impact_of([[:l1], [:l1, :l2], [:l2], [:l1, :l2], [:l14], [:l15]])
  expect impact.customers(:cut_off) == 1_240
  expect impact.customers(:one_path) == 530
}

test "a line between two towns that are cut off isn't a lifeline" {
  expect not lifelines([:l9, :l11, :l12]).has(:l10)
}

test "no outages affect nobody" { expect impact_of([]).customers(:two_paths) == 32_060 }

test "a lifeline is a line that's on every route of some town" (out: List<Line>, line: Line) {
  expect lifelines(out).has(line) == Station.all.any(town => {
    found = routes(town, [], out)
    not found.is_empty() and found.all(route => route.has(line))
  })
}

// Lists every route from a station to an intake that visits no station twice.
fn routes(from: Station, visited: [Station], out: [Line]) -> List<List<Line>> {
  if from.is_intake { return [[]] }
  Line.all
    .filter(line => line.touches(from) and not out.has(line))
    .filter(line => not visited.has(line.other_end(from)))
    .flat_map(
      line => routes(line.other_end(from), visited + [from], out).map(rest => rest + [line])
    )
}

test "two paths means two routes that have no line in common" (out: List<Line>, town: Station) {
  found = routes(town, [], out)
  has_two = found.any(a => found.any(b => not a.any(line => b.has(line))))
  expected: Supply = if found.is_empty() {
    :cut_off
  } else if has_two {
    :two_paths
  } else {
    :one_path
  }

  expect impact_of([out]).supply(town) == expected
}
