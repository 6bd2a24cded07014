// The steps of one sitting, which can be taken back, latest first.
//
// A step keeps only the lines that it replaced, since a copy of the poem for each would fill the
// memory. They're kept in the senses that they were read in, so the status comes back with them.
import ./line { Line }
import ./poem { Poem }

pub type Kind = new_row | revision | again
pub data Step { kind: Kind, row: Size }

// `earlier` has the whole poem as it was before each step. Only the proofs keep it.
pub type History {
  entries: List<Entry> = [],
  pub readonly earlier: ProofOnly<List<Poem>> = proof_only([]),
}
  claim @earlier.size == @entries.size

data Entry { step: Step, pluto: Patch, charon: Patch }

pub fn History.new() -> History { History {} }

// Whether the entries lead from this poem back through every earlier one.
pub spec fn History.leads_back_from(self, draft: Poem) -> Bool {
  every at, entry in @entries {
    now = if at + 1 < @earlier.size { @earlier[at + 1] } else { draft }
    entry.pluto.turns(now.pluto, @earlier[at].pluto)
      and entry.charon.turns(now.charon, @earlier[at].charon)
  }
}

pub fn History.record(edit self, step: Step, was: Poem, now: Poem) {
  proved require @leads_back_from(was) and was.row_count() <= now.row_count()

  claim @leads_back_from(now) and @earlier == old @earlier + [was]

  @earlier = proof_only(@earlier + [was])
  @entries.push(Entry {
    step,
    pluto: Patch.between(was.pluto, now.pluto),
    charon: Patch.between(was.charon, now.charon),
  })
}

// Takes back the latest step and returns it, or none if there's none left.
pub fn History.take_back(edit self, edit draft: Poem) -> Step? {
  proved require @leads_back_from(draft)

  claim @leads_back_from(draft)
  claim if succeeds and result is not none {
    (old @earlier).last() is some(wanted)
      and draft.pluto == wanted.pluto
      and draft.charon == wanted.charon
      and draft.locks == (old draft.locks)[..wanted.row_count()]
      and @earlier + [wanted] == old @earlier
  } else {
    draft == old draft and @earlier == old @earlier
  }

  // Only a lock can stand in the way.
  claim match (old @earlier).last() {
    some(wanted) => (succeeds and result is not none) == poem.keeps_locked_lines(old draft, wanted)
    none => succeeds
  }

  latest = try @entries.last()
  draft.restore(latest.pluto.apply(draft.pluto), latest.charon.apply(draft.charon))
  @earlier = proof_only(@earlier[..@earlier.size - 1])
  @entries.pop()?.step
}

// How to get a column back: the size that it had, and each line that was replaced, by its row.
data Patch { size: Size, replaced: Map<Int, Line> }

spec fn Patch.turns(self, now: [Line], was: [Line]) -> Bool {
  @size == was.size <= now.size
    and every at, before in was { (@replaced.get(at) else now[at]) == before }
}

fn Patch.between(was: [Line], now: [Line]) -> Patch {
  claim if was.size <= now.size { result.turns(now, was) }

  var replaced = Map<Int, Line>()
  for at, before in was {
    invariant every row, line in replaced { 0 <= row < at and line == was[row] }
    invariant every row in 0..at { replaced.has(row) or now.get(row) == was[row] }

    if now.get(at) != before { replaced[at] = before }
  }

  Patch { size: was.size, replaced }
}

fn Patch.apply(self, now: [Line]) -> List<Line> {
  List.filled_by(@size, at => @replaced.get(at) else now[at])
}
