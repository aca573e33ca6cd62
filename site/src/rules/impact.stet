// Who is left with no supply path, or with only one, and how many customers that is.
import ./network { Line, Station }
import ./paths { connected_stations, has_path }

pub table Supply | label: Str {
  cut_off        | "Cut off"
  one_path       | "One path"
  two_paths      | "Two or more paths"
}

// Two routes that share a line count as one path, since one fault would take them both.
pub spec fn is_one_fault_away(station: Station, out: [Line]) -> Bool {
  any fault: Line { not has_path(station, out + [fault]) }
}

pub spec fn has_two_paths(station: Station, out: [Line]) -> Bool {
  has_path(station, out) and not is_one_fault_away(station, out)
}

// The worst that happens to each station during one or more outages.
pub type Impact { cut_off: List<Station> = [], exposed: List<Station> = [] }

pub fn Impact.supply(self, station: Station) -> Supply {
  if @cut_off.has(station) {
    :cut_off
  } else if @exposed.has(station) {
    :one_path
  } else {
    :two_paths
  }
}

// Each outage is a list of the lines that are out at the same time.
pub fn impact_of(outages: [List<Line>]) -> Impact {
  claim every station: Station {
    result.supply(station)
      == if any out in outages { not has_path(station, out) } {
        :cut_off
      } else if any out in outages { is_one_fault_away(station, out) } {
        :one_path
      } else {
        :two_paths
      }
  }

  var impact = Impact {}
  for at, out in outages {
    if at > 0 and out == outages[at - 1] { continue }
    impact.cut_off.append(cut_off_by(out))
    impact.exposed.append(exposed_by(out))
  }

  impact
}

pub fn cut_off_by(out: [Line]) -> List<Station> {
  claim every station: Station { result.has(station) == not has_path(station, out) }

  connected = connected_stations(out)
  Station.all.filter(station => not connected.has(station))
}

fn exposed_by(out: [Line]) -> List<Station> {
  claim every station: Station { result.has(station) == is_one_fault_away(station, out) }

  var exposed = List<Station>()
  for fault in Line.all { exposed.append(cut_off_by(out + [fault])) }
  exposed
}

// The lines in service whose loss would cut off someone who still has a path.
pub fn lifelines(out: [Line]) -> List<Line> {
  already = cut_off_by(out)
  Line.all.filter(fault => cut_off_by(out + [fault]) != already)
}

pub fn Impact.towns(self, supply: Supply) -> List<Station> {
  claim every town: Station {
    result.has(town) == (town.customers > 0 and @supply(town) == supply)
  }

  Station.all.filter(station => not station.is_intake and @supply(station) == supply)
}

pub fn Impact.customers(self, supply: Supply) -> Int {
  claim result == Station.all.filter(station => @supply(station) == supply).sum(it => it.customers)

  Station.all.sum(station => @customers_at(station, supply))
}

fn Impact.customers_at(self, station: Station, supply: Supply) -> Int {
  if @supply(station) == supply { station.customers } else { 0 }
}

// However many days or jobs affect a customer, they're in exactly one of the three figures.
pub proof fn counts_everyone_once(impact: Impact) {
  claim impact.customers(:cut_off) + impact.customers(:one_path) + impact.customers(:two_paths)
    == Station.all.sum(station => station.customers)

  splits_in_three(impact, Station.all)
}

proof fn splits_in_three(impact: Impact, stations: [Station]) {
  claim stations.sum(station => impact.customers_at(station, :cut_off))
      + stations.sum(station => impact.customers_at(station, :one_path))
      + stations.sum(station => impact.customers_at(station, :two_paths))
    == stations.sum(station => station.customers)

  if stations.size > 0 { splits_in_three(impact, stations[..stations.size - 1]) }
}
