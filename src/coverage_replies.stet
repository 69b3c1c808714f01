// What Coverage sends, which has the same form for today as for a past time.
import fields
import extra/data_table { Query, ServerPage }
import extra/text_order
import ../share/standing { Standing }
import ../share/wording { Purpose }
import ./editor_lists

pub data CustomerRow {
  id: Text,
  name: Text,
  email: Text,
  standing: Standing,
  receipt: Int?,
  answered_at: Moment?,
}

pub CustomerRow is fields.Fields

pub data Share { key standing: Standing, count: Int }

// `shares` has every standing, in order. Agreements count from version `grown_in` on.
pub data Tally { purpose: Purpose, grown_in: Int, covered: Int, total: Int, shares: List<Share> }

pub data Summary {
  version: Int,
  customer_count: Int,
  waiting_count: Int,  // the customers who have a question to answer
  receipt_count: Int,
  tallies: List<Tally>,
}

pub data Roster { version: Int, tally: Tally, page: ServerPage<CustomerRow> }

// `standings` has one for each customer who is counted.
pub fn tally(purpose: Purpose, grown_in: Int, standings: [Standing]) -> Tally {
  Tally {
    purpose,
    grown_in,
    covered: standings.count(it => it is :covered),
    total: standings.size,
    shares: Standing.all.map(standing => Share {
      standing,
      count: standings.count(it => it == standing),
    }),
  }
}

pub fn page_of(take rows: List<CustomerRow>, query: Query) -> ServerPage<CustomerRow> {
  (words, standings) = (query.search_words(), query.filter_values("standing"))
  rows.retain(row => standings.is_empty() or standings.has(row.standing.name))
  rows.retain(row => editor_lists.is_found(row.name, row.email, words))

  order = query.order("name")
  match order.field {
    "standing" => rows.sort_by(row => Int(row.standing))
    "receipt" | "answered_at" => rows.sort_by(row => row.receipt else 0)
    "email" => text_order.sort_by(edit rows, row => row.email)
    else => text_order.sort_by(edit rows, row => row.name)
  }

  if order.is_descending { rows.reverse() }
  query.page_of(rows)
}
