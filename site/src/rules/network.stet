// The made-up network of Wend Valley. It says only what's joined to what, and has no loads,
// ratings or voltages.

// A station is either an intake from the national grid, or a town that has customers.
pub table Station | label: Str | customers: Int | is_intake: Bool {
  highmoor        | "Highmoor" | 0              | true
  saltend         | "Saltend"  | 0              | true
  alder           | "Alder"    | 1_240          | false
  birchby         | "Birchby"  | 3_860          | false
  crowden         | "Crowden"  | 2_150          | false
  dunmore         | "Dunmore"  | 9_400          | false
  eastwick        | "Eastwick" | 7_320          | false
  fernlea         | "Fernlea"  | 880            | false
  gorsey          | "Gorsey"   | 2_610          | false
  hythe           | "Hythe"    | 4_070          | false
  ivel            | "Ivel"     | 530            | false
}

// Supply can pass along a line in either direction.
pub table Line | label: Str | from: Station | to: Station {
  l1           | "L1"       | :highmoor     | :alder
  l2           | "L2"       | :alder        | :birchby
  l3           | "L3"       | :birchby      | :crowden
  l4           | "L4"       | :crowden      | :saltend
  l5           | "L5"       | :highmoor     | :dunmore
  l6           | "L6"       | :dunmore      | :eastwick
  l7           | "L7"       | :eastwick     | :saltend
  l8           | "L8"       | :birchby      | :dunmore
  l9           | "L9"       | :highmoor     | :fernlea
  l10          | "L10"      | :fernlea      | :gorsey
  l11          | "L11"      | :dunmore      | :gorsey
  l12          | "L12"      | :gorsey       | :hythe
  l13          | "L13"      | :eastwick     | :hythe
  l14          | "L14"      | :hythe        | :ivel
  l15          | "L15"      | :ivel         | :saltend
}

pub fn Line.touches(self, station: Station) -> Bool { @from == station or @to == station }

pub fn Line.other_end(self, station: Station) -> Station {
  if station == @from { @to } else { @from }
}

// What the claims mean by a path rests on these two methods, which the search uses too.
claim every line: Line, station: Station {
  line.touches(station) == [line.from, line.to].has(station)
    and line.other_end(line.from) == line.to
    and line.other_end(line.to) == line.from
}
