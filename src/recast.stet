// Recasts one region's table for one year into the new codes.
import ./evidence { Crosswalk }
import ./figures { Count, Figure, Gap }
import ./shares { Basis, Shares }

// A figure for each old code. The sum of its published counts has to fit in an Int.
pub type OldTable = Map<Text, Figure>

// What a new code has received from its old codes, or what's left unassigned of an old code.
pub type Cell {
  pub readonly known: Count? = none,  // The sum of the parts from published counts, if it has any.
  pub readonly basis: Basis? = none,  // The weakest basis of those parts, unless it's unassigned.
  pub readonly gap: Gap? = none,      // Set if nobody knows its part of one of its old codes.
}
  claim @known is not none or @basis is none

pub data NewTable {
  cells: Map<Text, Cell>,       // By new code.
  unassigned: Map<Text, Cell>,  // By old code.
}

// An old figure that's left as it is.
pub fn Cell.of(figure: Figure) -> Cell {
  match figure {
    :published(count) => Cell { known: count }
    :unknown(gap) => Cell { gap }
  }
}

// The new code's figure, which nobody knows if any part of it is unknown.
pub fn Cell.count(self) -> Count? {
  claim if @gap is none { result == @known } else { result is none }

  if @gap is none { @known } else { none }
}

// The part that is known of a figure that isn't.
pub fn Cell.partial(self) -> Count? {
  claim (result else 0) + (@count() else 0) == (@known else 0)

  // It's a number only if some part is known, so a 0 never stands for "nothing known".
  claim (result is not none) == (@gap is not none and @known is not none)

  if @gap is none { none } else { @known }
}

pub fn Cell.is_estimate(self) -> Bool {
  claim result == (@basis is some(basis) and basis.is_estimate)

  @basis?.is_estimate else false
}

fn Cell.add_part(edit self, part: Count, basis: Basis?) {
  @known = (@known else 0) + part
  added = basis else return
  if @basis is some(weakest) and Int(weakest) >= Int(added) { return }
  @basis = added
}

// A cell that has both kinds of gap is marked as withheld.
pub fn Cell.add_gap(edit self, gap: Gap) {
  if @gap != :withheld { @gap = gap }
}

fn Cell.add(edit self, other: Cell) {
  if other.known is some(part) { @add_part(part, other.basis) }
  if other.gap is some(gap) { @add_gap(gap) }
}

fn add_cells(edit sums: Map<Text, Cell>, cells: Map<Text, Cell>) {
  claim known_sum(sums) == known_sum(old sums) + known_sum(cells)
  claim every code: Text {
    known_at(sums, code) == known_at(old sums, code) + known_at(cells, code) and every mark: Mark {
      has_mark(sums, code, mark) == (has_mark(old sums, code, mark) or has_mark(cells, code, mark))
    }
  }

  for code, cell in cells {
    invariant known_sum(sums) + _rest.entry_list().sum(entry => entry.value.known else 0)
      == known_sum(old sums) + known_sum(cells)
    invariant every key: Text {
      is_done = not _rest.has(key)
      gain = if is_done { known_at(cells, key) } else { 0 }
      known_at(sums, key) == known_at(old sums, key) + gain and every mark: Mark {
        has_mark(sums, key, mark)
          == (has_mark(old sums, key, mark) or (is_done and has_mark(cells, key, mark)))
      }
    }

    sums.get_or_insert(code, Cell {}).add(cell)
  }
}

// Adds another table's amounts and marks to this one's, code by code.
pub fn NewTable.add(edit self, other: NewTable) {
  add_cells(edit @cells, other.cells)
  add_cells(edit @unassigned, other.unassigned)
}

pub spec fn known_sum(cells: Map<Text, Cell>) -> Int {
  cells.values().sum(cell => cell.known else 0)
}

pub spec fn published(figure: Figure) -> Int {
  if figure is :published(count) { count } else { 0 }
}

pub spec fn published_sum(figures: Map<Text, Figure>) -> Int { figures.values().sum(published) }

pub spec fn is_assigned(crosswalk: Crosswalk, old_code: Text) -> Bool {
  crosswalk.get(old_code) is some(shares) and shares.basis is not :undecided
}

// A code that has no row is missing.
pub spec fn figure_of(table: OldTable, old_code: Text) -> Figure {
  table.get(old_code) else :unknown(:missing)
}

// What an old figure can leave on the new codes that it flows to.
pub spec type Mark =
  | reached       // anything at all
  | part          // a part of a published count
  | basis(Basis)  // such a part, on evidence that's at least this weak
  | gap           // a figure that's missing or withheld, or businesses that nobody can divide
  | withheld

spec fn has_parts(figure: Figure, shares: Shares) -> Bool {
  figure is :published(count) and (count == 0 or shares.basis is not :undecided)
}

pub spec fn leaves_mark(figure: Figure, shares: Shares, mark: Mark) -> Bool {
  match mark {
    :reached => true
    :part => has_parts(figure, shares)
    :basis(basis) => has_parts(figure, shares) and Int(shares.basis) >= Int(basis)
    :gap => not has_parts(figure, shares)
    :withheld => figure is :unknown(:withheld)
  }
}

pub spec fn has_mark(cells: Map<Text, Cell>, new_code: Text, mark: Mark) -> Bool {
  cell = cells.get(new_code) else return false
  match mark {
    :reached => true
    :part => cell.known is not none
    :basis(basis) => cell.basis is some(weakest) and Int(weakest) >= Int(basis)
    :gap => cell.gap is not none
    :withheld => cell.gap == :withheld
  }
}

spec fn is_estimated(cells: Map<Text, Cell>, new_code: Text) -> Bool {
  cells.get(new_code) is some(cell) and cell.is_estimate()
}

spec fn has_gap(cells: Map<Text, Cell>, new_code: Text) -> Bool {
  cells.get(new_code) is some(cell) and cell.gap is not none
}

spec fn is_exact(cells: Map<Text, Cell>, new_code: Text) -> Bool {
  cells.get(new_code) is some(cell) and cell.gap is none and not cell.is_estimate()
}

pub spec fn known_at(cells: Map<Text, Cell>, new_code: Text) -> Int {
  cells.get(new_code)?.known else 0
}

spec fn part_of(figure: Figure, shares: Shares?, new_code: Text) -> Int {
  :published(count) = figure else return 0
  shares?.part(count, new_code) else 0
}

spec fn whole_of(figure: Figure, shares: Shares?, new_code: Text) -> Int {
  if shares?.reaches(new_code) == true { published(figure) } else { 0 }
}

// The sum of a new code's parts of all the published counts.
pub spec fn parts_sum(table: OldTable, crosswalk: Crosswalk, new_code: Text) -> Int {
  table.entry_list().sum(entry => part_of(entry.value, crosswalk.get(entry.key), new_code))
}

// The sum of the whole published counts whose codes flow to a new code.
pub spec fn wholes_sum(table: OldTable, crosswalk: Crosswalk, new_code: Text) -> Int {
  table.entry_list().sum(entry => whole_of(entry.value, crosswalk.get(entry.key), new_code))
}

// Whether an old figure that flows to the new code leaves this mark.
pub spec fn is_due(table: OldTable, crosswalk: Crosswalk, new_code: Text, mark: Mark) -> Bool {
  any old_code, shares in crosswalk {
    shares.reaches(new_code) and leaves_mark(figure_of(table, old_code), shares, mark)
  }
}

// Whether the new codes of the first `done` flows have gained their parts of a figure and its
// marks, and nothing else has changed.
spec fn is_distributed(
  before: Map<Text, Cell>,
  after: Map<Text, Cell>,
  figure: Figure,
  shares: Shares,
  done: Int,
) -> Bool {
  every new_code: Text {
    is_done = any at, flow in shares.flows { at < done and flow.new_code == new_code }
    gain = if is_done { part_of(figure, shares, new_code) } else { 0 }
    known_at(after, new_code) == known_at(before, new_code) + gain and every mark: Mark {
      has_mark(after, new_code, mark)
        == (has_mark(before, new_code, mark) or (is_done and leaves_mark(figure, shares, mark)))
    }
  }
}

// A count that can't be split is like a missing one, since any of its new codes may lack a part.
fn distribute(edit cells: Map<Text, Cell>, figure: Figure, shares: Shares) {
  claim known_sum(cells)
    == known_sum(old cells) + if has_parts(figure, shares) { published(figure) } else { 0 }
  claim is_distributed(old cells, cells, figure, shares, shares.flows.size)

  if figure is :published(count) and shares.split(count) is some(parts) {
    for at, flow in shares.flows {
      invariant is_distributed(old cells, cells, figure, shares, at)
      invariant known_sum(cells) == known_sum(old cells) + parts[..at].sum()

      // A part that rounds to 0 is added too, since that 0 is an estimate.
      cells.get_or_insert(flow.new_code, Cell {}).add_part(parts[at], shares.basis)
    }
  } else {
    gap: Gap = if figure is :unknown(its_gap) { its_gap } else { :missing }
    for at, flow in shares.flows {
      invariant is_distributed(old cells, cells, figure, shares, at)

      cells.get_or_insert(flow.new_code, Cell {}).add_gap(gap)
    }
  }
}

pub fn recast(table: OldTable, crosswalk: Crosswalk) -> NewTable {
  // No business is lost or invented.
  claim known_sum(result.cells) + known_sum(result.unassigned) == published_sum(table)

  // A new code gets its part of each published count, and nothing else.
  claim every new_code: Text {
    known_at(result.cells, new_code) == parts_sum(table, crosswalk, new_code)
  }

  // A new code has the marks of the old figures that flow to it, and no others.
  claim every new_code: Text {
    every mark: Mark {
      has_mark(result.cells, new_code, mark) == is_due(table, crosswalk, new_code, mark)
    }
  }

  // Any figure that relies on a split, or on thin evidence, is an estimate.
  claim every old_code, shares in crosswalk {
    if (shares.flows.size > 1 or shares.basis is :thin)
        and shares.basis is not :undecided
        and table.get(old_code) is some(:published(_)) {
      every flow in shares.flows { is_estimated(result.cells, flow.new_code) }
    }
  }

  // A figure that's missing, withheld or not in the table leaves a gap wherever it could have gone.
  claim every old_code, shares in crosswalk {
    if table.get(old_code) is not some(:published(_)) {
      every flow in shares.flows { has_gap(result.cells, flow.new_code) }
    }
  }

  // So do businesses whose code is undecided.
  claim every old_code, shares in crosswalk {
    if shares.basis is :undecided and table.get(old_code) != :published(0) {
      every flow in shares.flows { has_gap(result.cells, flow.new_code) }
    }
  }

  // Just the old codes that have no shares or are undecided are unassigned, and their figures are
  // unchanged.
  claim every old_code: Text {
    result.unassigned.get(old_code)
      == if is_assigned(crosswalk, old_code) { none } else { table.get(old_code).map(Cell.of) }
  }

  var cells = Map<Text, Cell>(), unassigned = Map<Text, Cell>()
  for old_code, figure in table {
    invariant known_sum(cells)
        + known_sum(unassigned)
        + _rest.entry_list().sum(entry => published(entry.value))
      == published_sum(table)
    invariant every new_code: Text {
      known_at(cells, new_code) + _rest.entry_list()
          .sum(entry => part_of(entry.value, crosswalk.get(entry.key), new_code))
        == parts_sum(table, crosswalk, new_code)
    }

    invariant every code: Text {
      unassigned.get(code)
        == if is_assigned(crosswalk, code) or _rest.has(code) {
          none
        } else {
          table.get(code).map(Cell.of)
        }
    }

    invariant every new_code: Text {
      every mark: Mark {
        has_mark(cells, new_code, mark) == any code, shares in crosswalk {
          table.has(code)
            and not _rest.has(code)
            and shares.reaches(new_code)
            and leaves_mark(figure_of(table, code), shares, mark)
        }
      }
    }

    found = crosswalk.get(old_code)
    if found is some(shares) { distribute(edit cells, figure, shares) }
    if found?.basis is none | some(:undecided) { unassigned[old_code] = Cell.of(figure) }
  }

  for old_code, shares in crosswalk {
    invariant every new_code: Text {
      every mark: Mark {
        has_mark(cells, new_code, mark) == any code, its_shares in crosswalk {
          (table.has(code) or not _rest.has(code))
            and its_shares.reaches(new_code)
            and leaves_mark(figure_of(table, code), its_shares, mark)
        }
      }
    }

    if not table.has(old_code) { distribute(edit cells, :unknown(:missing), shares) }
  }

  prove every old_code, shares in crosswalk {
    every flow in shares.flows {
      shares.reaches(flow.new_code)
        and (not leaves_mark(figure_of(table, old_code), shares, :gap)
          or has_mark(cells, flow.new_code, :gap))
        and (not leaves_mark(figure_of(table, old_code), shares, :basis(:regional))
          or has_mark(cells, flow.new_code, :basis(:regional)))
    }
  }

  NewTable { cells, unassigned }
}

// A figure that has no gap and isn't an estimate is the sum of the whole old counts that flow to
// it.
pub proof fn exact_is_whole(table: OldTable, crosswalk: Crosswalk, new_code: Text) {
  claim if recast(table, crosswalk) returns new_table and is_exact(new_table.cells, new_code) {
    new_table.cells[new_code].count() == wholes_sum(table, crosswalk, new_code)
  }

  if recast(table, crosswalk) returns new_table and is_exact(new_table.cells, new_code) {
    cells = new_table.cells
    prove has_mark(cells, new_code, :reached) and not has_mark(cells, new_code, :gap)
    prove has_mark(cells, new_code, :part)
    prove every old_code, figure in table {
      part_of(figure, crosswalk.get(old_code), new_code)
        == whole_of(figure, crosswalk.get(old_code), new_code)
    }
  }
}

// A new code gets no more than the whole old counts that flow to it.
pub proof fn parts_are_within_wholes(table: OldTable, crosswalk: Crosswalk, new_code: Text) {
  claim parts_sum(table, crosswalk, new_code) <= wholes_sum(table, crosswalk, new_code)
}
