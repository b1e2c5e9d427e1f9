// The stopping table, and the rule for when a fork has had enough probes.
import addr { Addr }
import ./probe { Answer, Flow, Hop }

// `rows[k - 1]` is how many probes a fork needs when k branches have been seen there. The rows
// rise, so a probe that finds a new branch can't take a fork past its new row.
pub type StoppingTable { pub readonly rows: List<Size> }
  claim @rows.size >= 1 and @rows[0] >= 1
  claim every at in 1..@rows.size { @rows[at - 1] < @rows[at] }

pub table Mistake | message: Text {
  not_a_row       | "expected a number of branches and a number of probes, such as 2 11"
  out_of_order    | "the rows have to be for 1, 2, 3, ... branches, in that order"
  not_rising      | "each row needs more probes than the one before, and the first at least 1"
}

pub type TableError = no_rows | bad_line(number: Int, mistake: Mistake)

pub TableError is Shown {
  fn text(self) -> Text {
    match self {
      :no_rows => "the table has no rows"
      :bad_line(number, mistake) => "line {number}: {mistake.message}"
    }
  }
}

fn parse_count(word: Str) -> Size? { Size.of(try word.parse_digits(10)) }

fn parse_row(line: Str) -> (Size, Size)? {
  [branches, probes] = line.words().list() else return none
  (try parse_count(branches), try parse_count(probes))
}

// Reads lines of the form `BRANCHES PROBES`. A `#` starts a comment.
pub fn parse_table(text: Str) -> StoppingTable {
  var rows = List<Size>()
  for index, whole_line in text.lines() {
    (line, _) = whole_line.cut('#')
    if line.is_blank() { continue }
    (branches, probes) = parse_row(line) else fail TableError.bad_line(index + 1, :not_a_row)
    if branches != rows.size + 1 { fail TableError.bad_line(index + 1, :out_of_order) }
    if probes <= (rows.last() else 0) { fail TableError.bad_line(index + 1, :not_rising) }
    rows.push(probes)
  }

  if rows.is_empty() { fail TableError.no_rows }
  StoppingTable { rows }
}

// What the probes that went one hop past some point have found.
pub data Tally {
  flows: Map<Flow, Hop> = Map(),  // Each flow counts once. The value is its probe's hop limit.
  branches: Set<Addr> = Set(),
  has_silence: Bool = false,
}

pub fn Tally.add(edit self, flow: Flow, hop: Hop, answer: Answer) {
  @flows[flow] = hop
  match answer {
    :reply(router) => @branches.add(router)
    :silence => @has_silence = true
  }
}

// Silence is at least one more branch, and may be many.
pub fn Tally.least_branches(self) -> Int {
  @branches.size + (if @has_silence { 1 } else { 0 })
}

// How far the table is satisfied with a tally.
pub type Coverage = fully_explored | has_silence | wider_than_table | unfinished

pub fn StoppingTable.coverage(self, tally: Tally) -> Coverage {
  claim (result is :fully_explored)
    == (not tally.has_silence
      and 1 <= tally.branches.size <= @rows.size
      and tally.flows.size == @rows[tally.branches.size - 1])

  branches = tally.branches.size
  if branches > @rows.size { return :wider_than_table }
  if tally.has_silence { return :has_silence }
  if branches > 0 and tally.flows.size == @rows[branches - 1] {
    :fully_explored
  } else {
    :unfinished
  }
}

// Returns how many flows it takes to check hops of this width before they're reused.
pub fn StoppingTable.check_size(self, width: Int) -> Size {
  require width >= 1

  @rows[min(width, @rows.size) - 1]
}

// Returns how many more flows to probe. Past the table's last row, nothing says how many are
// enough, so probing stops.
pub fn StoppingTable.probes_wanted(self, tally: Tally) -> Size {
  claim if @coverage(tally) is :fully_explored | :wider_than_table { result == 0 }
  claim if not tally.has_silence and 1 <= tally.branches.size <= @rows.size {
    result == max(@rows[tally.branches.size - 1] - tally.flows.size, 0)
  }

  // Whatever these probes find, they can't take the fork past the number that it then needs.
  claim every found in max(tally.branches.size, 1)..=@rows.size {
    if result > 0 and not tally.has_silence { tally.flows.size + result <= @rows[found - 1] }
  }

  required = @rows.get(max(tally.least_branches(), 1) - 1) else return 0
  max(required - tally.flows.size, 0)
}
