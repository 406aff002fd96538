// Says how a cable is wearing: what it loses in all, and what it has added to that since its
// baseline.

import ./comparison { Row }
import ./event { Millidecibels, add_losses }

// A row's running loss is that of all the sections up to it, and of all the rows before it.
pub spec fn are_added_up(rows: [Row]) -> Bool {
  every i, row in rows { row.running_loss_mdb == loss_up_to(rows, i) }
}

spec fn loss_up_to(rows: [Row], i: Int) -> Int {
  require 0 <= i < rows.size

  rows[..i + 1].sum(r => r.event.section_loss_mdb) + rows[..i].sum(r => r.event.loss_mdb)
}

// Gives each row its running loss.
pub fn add_up(edit rows: [Row]) {
  claim are_added_up(rows)
  claim every i, row in rows {
    row == Row { ..(old rows)[i], running_loss_mdb: row.running_loss_mdb }
  }

  running = running_losses(rows)
  for i, edit row in rows { row.running_loss_mdb = running[i] }
}

fn running_losses(rows: [Row]) -> List<Millidecibels> {
  claim result.size == rows.size
  claim every i, mdb in result { mdb == loss_up_to(rows, i) }

  var running = List<Millidecibels>(), so_far: Millidecibels = 0
  for row in rows {
    reached = add_losses(so_far, row.event.section_loss_mdb)
    running.push(reached)
    so_far = add_losses(reached, row.event.loss_mdb)
  }

  running
}
