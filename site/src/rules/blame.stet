// Which of the lines that other work has out are to blame when a job cuts a town off.
import ./impact { cut_off_by }
import ./network { Line, Station }
import ./paths { all_have_paths, connects_everyone, has_path, same_lines_same_paths }

pub spec data Outage { lines: [Line] }

// With the job's own lines out, and some, all or none of the others, this line is the one that
// cuts a town off. Putting it back may not be enough, if the town is cut off in two ways.
pub spec fn has_part_in_cut(line: Line, own: [Line], others: [Line]) -> Bool {
  any outage: Outage {
    lies_between(outage.lines, own, others) and completes_cut(line, outage.lines)
  }
}

pub spec fn lies_between(out: [Line], own: [Line], others: [Line]) -> Bool {
  (every line in own { out.has(line) }) and every line in out { own.has(line) or others.has(line) }
}

pub spec fn completes_cut(line: Line, out: [Line]) -> Bool {
  any town: Station { has_path(town, out) and not has_path(town, out + [line]) }
}

// Tries each of the others both out and in. Approved work leaves nine towns a path over fifteen
// lines, so it never has more than six out.
pub fn is_to_blame(line: Line, own: [Line], others: [Line]) -> Bool {
  claim result == has_part_in_cut(line, own, others)

  if own.has(line) or connects_everyone(own + others + [line]) {
    proof is_blameless(line, own, others)
    return false
  }

  next = others.first() else {
    proof with_no_others(line, own)
    already = cut_off_by(own)
    return cut_off_by(own + [line]).any(town => not already.has(town))
  }

  proof is_out_or_in(line, own, others)
  is_to_blame(line, own + [next], others[1..]) or is_to_blame(line, own, others[1..])
}

proof fn is_blameless(line: Line, own: [Line], others: [Line]) {
  require own.has(line) or all_have_paths(own + others + [line])
  claim not has_part_in_cut(line, own, others)

  prove every outage: Outage {
    if lies_between(outage.lines, own, others) { not completes_cut(line, outage.lines) }
  } by {
    if not own.has(line) {
      paths.fewer_out_is_safe(outage.lines + [line], own + others + [line])
    }
  }
}

proof fn with_no_others(line: Line, own: [Line]) {
  claim has_part_in_cut(line, own, []) == completes_cut(line, own)

  prove every outage: Outage {
    if lies_between(outage.lines, own, []) {
      completes_cut(line, outage.lines) == completes_cut(line, own)
    }
  } by {
    same_lines_same_paths(outage.lines, own)
    same_lines_same_paths(outage.lines + [line], own + [line])
  }
}

proof fn is_out_or_in(line: Line, own: [Line], others: [Line]) {
  require others.size > 0
  claim has_part_in_cut(line, own, others)
    == (has_part_in_cut(line, own + [others[0]], others[1..])
      or has_part_in_cut(line, own, others[1..]))
}
