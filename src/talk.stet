// What neighbors say to each other, true or not.
import server/backend { Tx, User }
import ./access
import ./account
import ./state { Remark, State }

pub type RemarkText = state.RemarkText

const remarks_kept = 100

pub data ShownRemark { key id: Text, author: Text, is_mine: Bool, text: Text }

// Gives the oldest first.
export query recent(user: User, db: State, id: Text) -> List<ShownRemark> {
  access.remarks(db, user, id).map(((key, remark)) => ShownRemark {
    id: key.1,
    author: account.name_of(db, remark.author_id),
    is_mine: remark.author_id == user.id,
    text: remark.text,
  })
}

export mutation say(user: User, edit db: State, edit tx: Tx, id: Text, text: RemarkText) {
  earlier = access.remarks(db, user, id)
  db.remarks.insert((id, tx.new_id()), Remark { author_id: user.id, text })
  if earlier.size >= remarks_kept { db.remarks.remove(earlier[0].0) }
}
