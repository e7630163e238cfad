type Process = u32 where it < 3

// There are few ends, so that many holds tie.
type End = Int where 1 <= it <= 3
type Step = add(Process, Rank, End) | remove(u8) | remove_all_of(Process)

// A hold that's in force. The plain version keeps these in the order taken.
data Row { serial: Int, terms: Terms }

fn Holds.compare(self, rows: [Row]) {
  expect @first_to_end() == rows.sorted_by(row => row.terms.end).first()?.serial
  for serial in 0..=@issued + 1 {
    expect @get(serial) == rows.first_where(row => row.serial == serial)?.terms
  }

  for process in u32(0)..3 {
    own = rows.filter(row => row.terms.process == process)
    expect @all_of(process) == own.map(row => row.serial)

    top = own.map(row => Int(row.terms.rank)).max() else 0
    enough = own.filter(row => Int(row.terms.rank) == top)
    last_end = enough.map(row => row.terms.end).max()
    expect @strongest_of(process) == enough.first_where(row => row.terms.end == last_end)?.serial
    expect Rank.all.all(earned => Int(@own_rank(process, earned)) == max(top, Int(earned)))
  }
}

test "the indexes agree with a plain List" (steps: List<Step>) {
  var holds = Holds(), rows = List<Row>(), issued = 0
  for step in steps {
    match step {
      :add(process, rank, end) => {
        terms = Terms { process, reason: "job", rank, end }
        issued += 1
        expect holds.add(terms) == issued
        rows.push(Row { serial: issued, terms })
      }
      :remove(pick) => {
        serial = Int(pick) % (issued + 1)
        expect holds.remove(serial) == rows.first_where(row => row.serial == serial)?.terms
        rows.retain(row => row.serial != serial)
      }
      :remove_all_of(process) => {
        holds.remove_all_of(process)
        rows.retain(row => row.terms.process != process)
      }
    }

    holds.compare(rows)
  }
}
