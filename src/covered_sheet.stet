// A spreadsheet of the customers who are covered for a purpose, for whoever will use their data.
import csv
import error
import server/backend { Staff, User }
import server/http { Request, Response }
import server/sheets
import ./coverage
import ./state { database }

pub fn download(staff: Staff, request: Request, id: Text) -> Response {
  (editor, accounts) = (User.of_staff(staff), database.members().list().items)
  database.read(request, db => {
    version = db.current_number()
    terms = error.found(db.terms_in(version, id))
    var sheet = csv.Writer.for_people(',', [:words, :words, :words])
    sheet.write_row(["Name", "Email", "Purpose", "Version in force", "Receipt", "Agreed at"])
    for row in coverage.customer_rows(db, editor, accounts, id) {
      if row.standing is :covered
          and row.receipt is some(receipt)
          and row.answered_at is some(moment) {
        sheet.write_row([row.name, row.email, terms.title, "{version}", "{receipt}", "{moment}"])
      }
    }

    sheets.download("covered-customers.csv", sheet)
  })
}
