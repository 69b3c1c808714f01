// What the editors' lists have in common: Coverage, the endings, their spreadsheets and the ledger.
import error
import text_search
import server/backend { Staff, User }
import server/http { Request }
import server/members { Member }
import ./state { State, database }

// Works out a list from the saved data, the editor who asked, and every account. That can take
// seconds, so other requests are served meanwhile.
pub fn read<T: Copy + Owned, E: Copy>(
  staff: Staff,
  request: Request,
  work_out: pure fn(State, User, [Member]) -> T fails E | error.Error,
) -> T {
  (editor, accounts) = (User.of_staff(staff), database.members().list().items)
  database.read(request, db => work_out(db, editor, accounts))
}

// Whether each of a search's words is in someone's name or address.
pub fn is_found(name: Str, email: Str, words: [Text]) -> Bool {
  words.all(word => text_search.contains("{name} {email}", word))
}
