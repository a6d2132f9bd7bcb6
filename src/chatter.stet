// What racers say to each other. Nothing obliges it to be true.
import server/backend { Tx, User }
import ./access
import ./account
import ./state { Remark, State }

pub type RemarkText = state.RemarkText

pub data ShownRemark { key number: Int, author_id: Text, author: Text, text: Text }

const remarks_kept = 100

// Gives the oldest first.
export query list(user: User, db: State, code: Text) -> List<ShownRemark> {
  access.remarks(db, user, code).map(((number, remark)) => ShownRemark {
    number,
    author_id: remark.author_id,
    author: account.name_of(db, remark.author_id),
    text: remark.text,
  })
}

export mutation say(user: User, edit db: State, edit tx: Tx, code: Text, text: RemarkText) {
  number = if access.remarks(db, user, code).last() is some((newest, _)) { newest + 1 } else { 0 }
  db.remarks.insert((code, number), Remark { author_id: tx.user_id, text })
  db.remarks.remove((code, number - remarks_kept))
}
