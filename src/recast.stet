// Recasts one region's table for one year into the new codes.
import ./evidence { Crosswalk }
import ./figures { Count, Figure, Gap }
import ./shares { Basis, Shares }

// A figure for each old code. The sum of its published counts has to fit in an Int.
pub type OldTable = Map<Text, Figure>

// What a new code has received from its old codes.
pub type Cell {
  pub readonly known: Count? = none,  // The sum of the parts from published counts, if it has any.
  pub readonly basis: Basis = :direct,  // The weakest basis of those parts.
  pub readonly gap: Gap? = none,  // Set if one of its old codes has no published count.
}
  claim @known is not none or @basis is :direct

pub data NewTable {
  cells: Map<Text, Cell>,         // By new code.
  unassigned: Map<Text, Figure>,  // By old code.
}

// The new code's figure, which nobody knows if any part of it is unknown.
pub fn Cell.count(self) -> Count? {
  claim if @gap is none { result == @known } else { result is none }

  if @gap is none { @known } else { none }
}

// The part that is known of a figure that isn't.
pub fn Cell.partial(self) -> Count? {
  claim (result else 0) + (@count() else 0) == (@known else 0)

  // It's a number only if some part is known, so a 0 never stands for "nothing known".
  claim (result is not none) == (@gap is not none and @known is not none)

  if @gap is none { none } else { @known }
}

fn Cell.add_part(edit self, part: Count, basis: Basis) {
  @known = (@known else 0) + part
  if Int(basis) > Int(@basis) { @basis = basis }
}

// A cell that has both kinds of gap is marked as withheld.
fn Cell.add_gap(edit self, gap: Gap) {
  if @gap != :withheld { @gap = gap }
}

spec fn known_sum(cells: Map<Text, Cell>) -> Int { cells.values().sum(cell => cell.known else 0) }

spec fn published(figure: Figure) -> Int {
  if figure is :published(count) { count } else { 0 }
}

spec fn published_sum(figures: Map<Text, Figure>) -> Int { figures.values().sum(published) }

// A code that has no row is missing.
pub spec fn figure_of(table: OldTable, old_code: Text) -> Figure {
  table.get(old_code) else :unknown(:missing)
}

// What an old figure can leave on the new codes that it flows to.
pub spec type Mark =
  | reached      // anything at all
  | part(Basis)  // a part of a published count, on evidence that's at least this weak
  | gap          // a figure that's missing or withheld
  | withheld

pub spec fn leaves_mark(figure: Figure, shares: Shares, mark: Mark) -> Bool {
  match mark {
    :reached => true
    :part(basis) => figure is :published(_) and Int(shares.basis) >= Int(basis)
    :gap => figure is :unknown(_)
    :withheld => figure is :unknown(:withheld)
  }
}

pub spec fn has_mark(cells: Map<Text, Cell>, new_code: Text, mark: Mark) -> Bool {
  cell = cells.get(new_code) else return false
  match mark {
    :reached => true
    :part(basis) => cell.known is not none and Int(cell.basis) >= Int(basis)
    :gap => cell.gap is not none
    :withheld => cell.gap == :withheld
  }
}

spec fn is_estimated(cells: Map<Text, Cell>, new_code: Text) -> Bool {
  cells.get(new_code) is some(cell) and cell.basis.is_estimate
}

spec fn has_gap(cells: Map<Text, Cell>, new_code: Text) -> Bool {
  cells.get(new_code) is some(cell) and cell.gap is not none
}

fn distribute(edit cells: Map<Text, Cell>, figure: Figure, shares: Shares) {
  claim known_sum(cells) == known_sum(old cells) + published(figure)
  claim every new_code: Text {
    every mark: Mark {
      has_mark(cells, new_code, mark)
        == (has_mark(old cells, new_code, mark)
          or (shares.reaches(new_code) and leaves_mark(figure, shares, mark)))
    }
  }

  match figure {
    :published(count) => {
      parts = shares.split(count)
      for at, flow in shares.flows {
        invariant every new_code: Text {
          every mark: Mark {
            has_mark(cells, new_code, mark)
              == (has_mark(old cells, new_code, mark)
                or (leaves_mark(figure, shares, mark)
                  and any i in 0..at { shares.flows[i].new_code == new_code }))
          }
        }

        // A part that rounds to 0 is added too, since that 0 is an estimate.
        cells.get_or_insert(flow.new_code, Cell {}).add_part(parts[at], shares.basis)
      }
    }
    :unknown(gap) => for at, flow in shares.flows {
      invariant every new_code: Text {
        every mark: Mark {
          has_mark(cells, new_code, mark)
            == (has_mark(old cells, new_code, mark)
              or (leaves_mark(figure, shares, mark)
                and any i in 0..at { shares.flows[i].new_code == new_code }))
        }
      }

      cells.get_or_insert(flow.new_code, Cell {}).add_gap(gap)
    }
  }
}

pub fn recast(table: OldTable, crosswalk: Crosswalk) -> NewTable {
  // No business is lost or invented.
  claim known_sum(result.cells) + published_sum(result.unassigned) == published_sum(table)

  // A new code has the marks of the old figures that flow to it, and no others.
  claim every new_code: Text {
    every mark: Mark {
      has_mark(result.cells, new_code, mark) == any old_code, shares in crosswalk {
        shares.reaches(new_code) and leaves_mark(figure_of(table, old_code), shares, mark)
      }
    }
  }

  // Any figure that relies on a split, or on thin evidence, is an estimate.
  claim every old_code, shares in crosswalk {
    if (shares.flows.size > 1 or shares.basis is :thin)
        and table.get(old_code) is some(:published(_)) {
      every flow in shares.flows { is_estimated(result.cells, flow.new_code) }
    }
  }

  // A figure that's missing, withheld or not in the table leaves a gap wherever it could have gone.
  claim every old_code, shares in crosswalk {
    if table.get(old_code) is not some(:published(_)) {
      every flow in shares.flows { has_gap(result.cells, flow.new_code) }
    }
  }

  // Just the old codes that have no shares are unassigned, and their figures are unchanged.
  claim every old_code: Text {
    result.unassigned.get(old_code)
      == if crosswalk.has(old_code) { none } else { table.get(old_code) }
  }

  var cells = Map<Text, Cell>(), unassigned = Map<Text, Figure>()
  for old_code, figure in table {
    invariant known_sum(cells)
        + published_sum(unassigned)
        + _rest.entry_list().sum(entry => published(entry.value))
      == published_sum(table)
    invariant every code: Text {
      unassigned.get(code)
        == if crosswalk.has(code) or _rest.has(code) { none } else { table.get(code) }
    }

    invariant every new_code: Text {
      every mark: Mark {
        has_mark(cells, new_code, mark) == any code, shares in crosswalk {
          table.has(code)
            and not _rest.has(code)
            and shares.reaches(new_code)
            and leaves_mark(figure_of(table, code), shares, mark)
        }
      }
    }

    if crosswalk.get(old_code) is some(shares) {
      distribute(edit cells, figure, shares)
    } else {
      unassigned[old_code] = figure
    }
  }

  for old_code, shares in crosswalk {
    invariant every new_code: Text {
      every mark: Mark {
        has_mark(cells, new_code, mark) == any code, its_shares in crosswalk {
          (table.has(code) or not _rest.has(code))
            and its_shares.reaches(new_code)
            and leaves_mark(figure_of(table, code), its_shares, mark)
        }
      }
    }

    if not table.has(old_code) { distribute(edit cells, :unknown(:missing), shares) }
  }

  prove every old_code, shares in crosswalk {
    every flow in shares.flows {
      shares.reaches(flow.new_code)
        and (not leaves_mark(figure_of(table, old_code), shares, :gap)
          or has_mark(cells, flow.new_code, :gap))
        and (not leaves_mark(figure_of(table, old_code), shares, :part(:regional))
          or has_mark(cells, flow.new_code, :part(:regional)))
    }
  }

  NewTable { cells, unassigned }
}
