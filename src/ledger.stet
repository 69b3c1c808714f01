// Every customer's receipts, for editors.
import extra/data_table { Query, ServerPage }
import server/backend { Staff }
import server/http { Request }
import server/members { Member }
import ./access
import ./editor_lists { is_found }
import ./naming
import ./receipts { ReceiptRow }
import ./state { State }

export query list(staff: Staff, request: Request, query: Query) -> ServerPage<ReceiptRow> {
  editor_lists.read(staff, request, (db, editor, accounts) => {
    var numbers = search(db, accounts, query)
    choices = query.filter_values("choice")
    if not choices.is_empty() {
      numbers.retain(number => choices.has(access.entry(db, editor, number).receipt.choice.name))
    }

    if query.order("-number").is_descending { numbers.reverse() }
    page = query.page_of(numbers)
    rows = page.rows.map(number => receipts.as_row(db, access.entry(db, editor, number)))
    ServerPage { rows, total: page.total, query: page.query }
  })
}

// Finds receipts by their number, or by their customer's name or address. Gives the oldest first.
fn search(db: State, accounts: [Member], query: Query) -> List<Int> {
  words = query.search_words()
  if words.is_empty() { return db.receipts.all().keys() }

  var found = accounts.flat_map(member => receipts_naming(db, member, words))
  digits = query.search.lower_ascii().replace("no.", "")
  if digits.trim().to_int() is some(number) and db.receipts.has(number) and not found.has(number) {
    found.push(number)
  }

  found.sorted()
}

// A customer's present name finds all of their receipts, and a former one those that show it.
fn receipts_naming(db: State, member: Member, words: [Text]) -> List<Int> {
  has_present_name = is_found(naming.present(db, member.id), member.name, words)
  if not has_present_name and not had_fitting_name(db, member, words) { return [] }

  db.receipts.all_with_key(it => it.customer, member.id).keys().filter(number => {
    has_present_name or is_found(naming.on_receipt(db, member.id, number), member.name, words)
  })
}

fn had_fitting_name(db: State, member: Member, words: [Text]) -> Bool {
  db.receipt_names.count_under(member.id) > 0
    and db.receipt_names.all()
      .under(member.id)
      .values()
      .any(name => is_found(name, member.name, words))
}
