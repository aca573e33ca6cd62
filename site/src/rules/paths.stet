// Which stations still have a path to the grid while some lines are out of service.
import ./network { Line, Station }

pub spec data Path { lines: [Line] }

// The lines lead from an intake to the station, and each of them is in service.
pub spec fn leads_to(lines: [Line], station: Station, out: [Line]) -> Bool {
  last = lines.last() else return station.is_intake
  last.touches(station)
    and not out.has(last)
    and leads_to(lines[..lines.size - 1], last.other_end(station), out)
}

// This is what "connected" means in every claim of the project.
pub spec fn has_path(station: Station, out: [Line]) -> Bool {
  any path: Path { leads_to(path.lines, station, out) }
}

pub spec fn all_have_paths(out: [Line]) -> Bool {
  every station: Station { has_path(station, out) }
}

// Spreads out from the intakes, until no line in service leads anywhere new.
pub fn connected_stations(out: [Line]) -> List<Station> {
  claim every station: Station { result.has(station) == has_path(station, out) }

  var is_reached = Station.all.map(station => station.is_intake)
  prove every station: Station {
    if station.is_intake { has_path(station, out) }
  } by {
    starts_at(station, out)
  }

  var has_spread = true
  while has_spread {
    invariant every station: Station {
      if is_reached[Int(station)] { has_path(station, out) }
    }

    invariant every station: Station {
      if station.is_intake { is_reached[Int(station)] }
    }

    invariant has_spread or every line: Line {
      out.has(line) or is_reached[Int(line.from)] == is_reached[Int(line.to)]
    }

    has_spread = false
    for at, line in Line.all {
      invariant has_spread or every done in Line.all[..at] {
        out.has(done) or is_reached[Int(done.from)] == is_reached[Int(done.to)]
      }

      (from, to) = (Int(line.from), Int(line.to))
      if is_reached[from] == is_reached[to] or out.has(line) { continue }
      proof extends_along(line, if is_reached[from] { line.from } else { line.to }, out)
      (is_reached[from], is_reached[to], has_spread) = (true, true, true)
    }
  }

  reached = Station.all.filter(station => is_reached[Int(station)])
  prove every path: Path, station: Station {
    if leads_to(path.lines, station, out) { reached.has(station) }
  } by {
    stays_inside(reached, path.lines, station, out)
  }

  reached
}

spec fn leads_out_of(stations: [Station], line: Line) -> Bool {
  stations.has(line.from) != stations.has(line.to)
}

pub fn connects_everyone(out: [Line]) -> Bool {
  claim result == all_have_paths(out)

  connected = connected_stations(out)
  Station.all.all(station => connected.has(station))
}

proof fn starts_at(intake: Station, out: [Line]) {
  require intake.is_intake
  claim has_path(intake, out)
}

proof fn extends_along(line: Line, known: Station, out: [Line]) {
  require has_path(known, out) and line.touches(known) and not out.has(line)
  claim has_path(line.other_end(known), out)

  prove every path: Path {
    if leads_to(path.lines, known, out) { has_path(line.other_end(known), out) }
  } by {
    longer = Path { lines: path.lines + [line] }
    prove leads_to(longer.lines, line.other_end(known), out)
  }
}

// No path can leave a group of stations that has the intakes, if every line out of it is out.
proof fn stays_inside(group: [Station], lines: [Line], station: Station, out: [Line]) {
  require every intake: Station {
    if intake.is_intake { group.has(intake) }
  }

  require every line: Line { out.has(line) or not leads_out_of(group, line) }
  claim if leads_to(lines, station, out) { group.has(station) }

  if lines.last() is some(last) {
    stays_inside(group, lines[..lines.size - 1], last.other_end(station), out)
  }
}

// Putting lines back in service never cuts anyone off.
pub proof fn fewer_out_is_safe(fewer: [Line], more: [Line]) {
  require all_have_paths(more) and every line in fewer { more.has(line) }
  claim all_have_paths(fewer)

  prove every path: Path, station: Station {
    if leads_to(path.lines, station, more) { leads_to(path.lines, station, fewer) }
  } by {
    stays_open(path.lines, station, fewer, more)
  }
}

// Neither the order of the lines that are out nor any repeat makes a difference.
pub proof fn same_lines_same_paths(one: [Line], another: [Line]) {
  require every line: Line { one.has(line) == another.has(line) }
  claim every station: Station { has_path(station, one) == has_path(station, another) }

  prove every path: Path, station: Station {
    leads_to(path.lines, station, one) == leads_to(path.lines, station, another)
  } by {
    // Each list has no more out than the other.
    stays_open(path.lines, station, one, another)
    stays_open(path.lines, station, another, one)
  }
}

proof fn stays_open(lines: [Line], station: Station, fewer: [Line], more: [Line]) {
  require every line in fewer { more.has(line) }
  claim if leads_to(lines, station, more) { leads_to(lines, station, fewer) }

  if lines.last() is some(last) {
    stays_open(lines[..lines.size - 1], last.other_end(station), fewer, more)
  }
}

pub proof fn whole_network_is_safe() {
  claim all_have_paths([])

  // Each town's path begins at one of the two intakes.
  starts_at(:highmoor, [])
  starts_at(:saltend, [])
  extends_along(:l1, :highmoor, [])
  extends_along(:l2, :alder, [])
  extends_along(:l4, :saltend, [])
  extends_along(:l5, :highmoor, [])
  extends_along(:l7, :saltend, [])
  extends_along(:l9, :highmoor, [])
  extends_along(:l10, :fernlea, [])
  extends_along(:l15, :saltend, [])
  extends_along(:l14, :ivel, [])
}
