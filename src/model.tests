// Plays generated histories through the real server, and compares it with a plain model. The server
// works each standing out from receipts, where the model updates it at every step.
import extra/data_table { Query }
import server/scenarios
import ../share/standing { Standing }
import ../share/wording { Terms }
import ./account { joined }
import ./choices { say_no, say_yes, topic_of }
import ./coverage
import ./main { play }
import ./publishing { first_notice, republish }
import ./receipts

// Which optional parts a version of the purpose has.
data Reach { uses_name: Bool, tells_mailroom: Bool, keeps_a_year: Bool }

type Who = Int where 0 <= it <= 1
type Step = yes(Who) | no(Who) | publish(Reach)
type History = List<Step> where it.size <= 16

fn asks_for_more(before: Reach, after: Reach) -> Bool {
  after.uses_name > before.uses_name
    or after.tells_mailroom > before.tells_mailroom
    or after.keeps_a_year > before.keeps_a_year
}

fn terms_for(reach: Reach, explanation: Str) -> Terms {
  Terms {
    title: "Newsletter",
    explanation,
    data_used: if reach.uses_name { ["Email address", "Name"] } else { ["Email address"] },
    recipients: if reach.tells_mailroom { ["Our shop", "Mailroom Ltd"] } else { ["Our shop"] },
    months: if reach.keeps_a_year { 12 } else { 11 },
  }
}

table standing_after(standing: Standing, step: Step) -> Standing {
  _                     | :yes(_) => :covered
  :covered or :outgrown | :no(_)  => :withdrawn
  :unanswered           | :no(_)  => :declined
  _                     | _       => standing
}

test "customers, editors and receipts all agree with the model" (history: History) with scenarios {
  set_time_limit(5m)
  play(() => {
    ((editor, id), customers) = (first_notice(), [joined("ann"), joined("bo")])
    var reach = Reach { uses_name: true, tells_mailroom: true, keeps_a_year: true }
    var terms = terms_for(reach, "We send you our news.")
    var standings = List.filled(2, Standing.unanswered), answered = List<Terms>()
    for index, step in history {
      match step {
        :yes(who) | :no(who) => {
          if step is :yes(_) { say_yes(customers[who], id) } else { say_no(customers[who], id) }
          next = standing_after(standings[who], step)
          if next != standings[who] { answered.push(terms) }
          standings[who] = next
        }
        :publish(next) => {
          terms = terms_for(next, "Step {index}.")
          republish(editor, id, it => { it = copy terms })
          for edit standing in standings {
            if standing is :covered and asks_for_more(reach, next) { standing = :outgrown }
          }

          reach = next
        }
      }

      expect customers.map(customer => topic_of(customer, id).standing) == standings
    }

    rows = editor.send(Server.coverage.roster(id, Query {})).page.rows
    expect rows.map(row => row.standing) == standings
    expect editor.send(Server.coverage.summary())?.receipt_count == answered.size
    for index, seen in answered {
      expect editor.send(Server.receipts.numbered(index + 1)).terms == seen
    }
  })
}
