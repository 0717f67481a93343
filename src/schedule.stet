// Plans a whole chart, a batch of rows at a time, and counts its moves.

import ./chart { Yarn }
import ./planner { Planner, passes_for }
import ./yarn_set { YarnSet }

pub data Counts { passes: Int = 0, empty_moves: Int = 0 }

pub spec fn Counts.are_for(self, start: Planner, rows: [YarnSet]) -> Bool {
  @passes == passes_for(rows) and @passes + @empty_moves == start.moves_for(rows)
}

// `rows` has the yarns of each row that's been planned since `start`.
pub type Schedule {
  planner: Planner,
  pub readonly counts: Counts,
  start: ProofOnly<Planner>,
  rows: ProofOnly<List<YarnSet>>,
}
  // However the rows are cut into batches, they're planned as one chart. So these are the fewest
  // empty moves, by `no_order_has_fewer_empty_moves`.
  claim @planner == @start.after(@rows) and @counts.are_for(@start, @rows)

pub fn Schedule.new(yarns: [Yarn]) -> Schedule {
  claim result.start == Planner(yarns) and result.rows.is_empty()

  start = Planner(yarns)
  Schedule { planner: start, counts: Counts {}, start: proof_only(start), rows: proof_only([]) }
}

// Batches have to be planned in order, but can then be packed in any. `planner` is as it is before
// the batch's first row.
pub data Plan { planner: Planner, counts: Counts }

pub simd fn Schedule.plan(edit self, rows: [YarnSet]) -> Plan {
  claim @start == old @start and @rows == old @rows + rows
  claim result.planner == old @planner and result.counts.are_for(result.planner, rows)

  before = @planner
  var after = before, passes = 0, moves = 0
  for number, yarns in rows {
    invariant after == before.after(rows[..number]) and moves == before.moves_for(rows[..number])
    invariant passes == passes_for(rows[..number])

    passes += yarns.count()
    moves += after.plan_row(yarns).moves
  }

  proof planner.rows_join(@start, @rows, rows)
  (@planner, @rows) = (after, proof_only(@rows + rows))
  @counts.passes += passes
  @counts.empty_moves += moves - passes
  Plan { planner: before, counts: Counts { passes, empty_moves: moves - passes } }
}
