// The steps of one sitting, which can be taken back, latest first.
//
// A step keeps only the lines that it replaced, since a copy of the poem for each would fill the
// memory. They're kept in the senses that they were read in, so the status comes back with them.
import ./line { Line }
import ./poem { Poem }

pub type Kind = new_row | revision | again
pub data Step { kind: Kind, row: Size }

pub type History { entries: List<Entry> = [] }

data Entry { step: Step, pluto: Patch, charon: Patch }

pub fn History.new() -> History { History {} }

pub fn History.record(edit self, step: Step, was: Poem, now: Poem) {
  @entries.push(Entry {
    step,
    pluto: Patch.between(was.pluto, now.pluto),
    charon: Patch.between(was.charon, now.charon),
  })
}

// Takes back the latest step and returns it, or none if there's none left.
pub fn History.take_back(edit self, edit draft: Poem) -> Step? {
  latest = try @entries.last()
  draft.restore(latest.pluto.apply(draft.pluto), latest.charon.apply(draft.charon))
  @entries.pop()?.step
}

// How to get a column back: the size that it had, and each line that was replaced, by its row.
data Patch { size: Size, replaced: Map<Int, Line> }

fn Patch.between(was: [Line], now: [Line]) -> Patch {
  var replaced = Map<Int, Line>()
  for at, before in was {
    if now.get(at) != before { replaced[at] = before }
  }

  Patch { size: was.size, replaced }
}

fn Patch.apply(self, now: [Line]) -> List<Line> {
  List.filled_by(@size, at => @replaced.get(at) else now[at])
}
