// The whole list as a spreadsheet, for reporting to a regulator or paying contractors.
import csv
import server/backend { User }
import ../share/pipe { Half }
import ./access
import ./homes
import ./state { State }

export query as_csv(user: User, db: State) -> Text {
  viewer = access.viewer(db, user)
  var sheet = csv.Writer.for_people(',')
  for heading in ["Address", "Neighborhood", "Standing"] { sheet.write_cell(heading) }
  for half in Half.all {
    for ending in ["", " replaced by", " replaced on"] { sheet.write_cell("{half.label}{ending}") }
  }

  sheet.end_row()
  for home in homes.rows(db, viewer) {
    findings = access.findings_at(db, viewer, home.id).map(((_, finding)) => finding)
    var cells: List<Text> = [home.address, home.neighborhood, home.standing.label]
    for half in Half.all {
      credit = findings.first_where(it => it.work.half == half and it.work.is_replaced)
      cells.push(home.pipe.condition(half).label)
      cells.push(credit.map(it => access.contractor_name(db, viewer, it.contractor_id)) else "")
      cells.push(credit.map(it => "{it.work.day}") else "")
    }

    sheet.write_row(cells)
  }

  "\u{feff}{sheet.take_text()}"  // Excel needs the mark to read accents.
}
