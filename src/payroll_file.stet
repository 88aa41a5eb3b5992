// The payroll as a spreadsheet, for the salon's accountant.
import csv
import time
import server/backend { Staff }
import server/http
import server/sheets
import ./earnings
import ./payroll
import ./state { database }

pub fn download(staff: Staff, request: http.Request, month: time.YearMonth) -> http.Response {
  database.read(request, db => {
    var sheet = csv.Writer.for_people(',', [:words])
    sheet.write_row(["Artist", "Sets", "From sets", "Gained", "Lost", "Adjusted", "To pay"])
    for row in payroll.rows_for(db, staff, month) {
      earnings.Totals { set_count, sets, gained, lost, adjusted, total } = row.totals
      sheet.write_row([
        row.artist,
        "{set_count}",
        "{sets}",
        "{gained}",
        "{lost}",
        "{adjusted}",
        "{total}",
      ])
    }

    sheets.download("payroll-{month}.csv", sheet)
  })
}
