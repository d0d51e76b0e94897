import ./display { shown }
import ./paper { Paper, is_crossed_out, paper_ball, paper_entries, play_beside_paper }
import ./samples { a, b, moved, replaced, sheet, undid }
import ./scorecard { Scorecard }
import ./steps { Bad, correcting_step }

test "a replacement is compared with its own target, and not with what that replaced" {
  held = sheet(:b, "4")
  records = held + [moved(b(2), held, 1, 1, 2), replaced(a(1), 1, b(1), "6")]
  expect shown(records).ends_with("A1 is on ball 1, but replaces B1, which is on ball 2")
  expect not shown(records + [replaced(a(2), 1, a(1), "2")]).contains("replaces")
}

test "a replacement that's moved away and back is left out until both moves are undone" {
  held = sheet(:b, "4")
  var records = held + [moved(b(2), held, 1, 1, 2), replaced(a(1), 1, b(1), "6")]
  records.push(moved(a(2), records, 1, 1, 5))
  records.push(moved(a(3), records, 5, 5, 1))
  for undo in [undid(a(4), 5, a(3)), undid(a(5), 1, a(2))] {
    expect not shown(records).contains("replaces")
    records.push(undo)
  }

  expect shown(records).ends_with("A1 is on ball 1, but replaces B1, which is on ball 2")
}

test "replacements left on one ball come with A's first, and then by number" {
  held = sheet(:b, "4")
  left = [b(3), a(10), a(9)].map(id => replaced(id, 1, b(1), "6"))
  expect shown(held + left + [moved(b(2), held, 1, 1, 2)]).ends_with("""
    A9 is on ball 1, but replaces B1, which is on ball 2
    A10 is on ball 1, but replaces B1, which is on ball 2
    B3 is on ball 1, but replaces B1, which is on ball 2
    """)
}

fn paper_strays(paper: Paper) -> List<Text> {
  entries = paper_entries(paper).sorted_by(((id, ball, _)) => (ball, Int(id.scorer), id.number))
  entries.filter_map(((id, ball, _)) => {
    target = try paper[id].undoes
    was_taken = paper.any((move, note) => {
      not is_crossed_out(paper, move) and note.took.any(((taken, _)) => taken == id)
    })

    if was_taken or not paper.has(target) or paper_ball(paper, target) == ball { return none }
    "{id} is on ball {ball}, but replaces {target}, which is on ball {paper_ball(paper, target)}"
  })
}

test "whatever fails, each card ends with just the replacements that were left behind" (
  seed: u64,
  loss: Bad,
  repeat: Bad,
) {
  play_beside_paper(seed, loss, repeat, correcting_step, (held, paper) => {
    rows = display.card_rows(Scorecard.of(held))
    first = rows.find_where(row => row.contains("replaces")) else rows.size
    expect rows[first..] == paper_strays(paper)
  })
}
