// Joining, signing in, and a user's own account.
import calls
import error
import server/backend { Password, Session, User }
import ../share/joining { anyone_may_join }
import ../share/name_key
import ./account_mail
import ./race { wild_names }
import ./roles { Role }
import ./state { database, State }

// A name for a new account. A saved `state.UserName` may be older, and have nothing to show.
pub type NewName = Text
  where not it.is_blank() and it.char_count() <= 100 and not name_key.of(it).is_empty(),
    "Enter a name of up to 100 characters."

// The story calls its reader "You", and an admin who is added from the settings is "Admin".
const reserved_keys: List<Text> = ["you", "admin"] + wild_names.map(it => name_key.of(it))

// Every account has a row in `names`, even if it's only invited, or is disabled.
pub fn check_name_is_free(db: State, name: Str) {
  key = name_key.of(name)
  if reserved_keys.has(key) or db.names.count_by(it => it.alike, key) > 0 {
    fail error.with_field(error.bad_request("That name is taken. Try adding an initial."), "name")
  }
}

// Someone's name, ready to go in a sentence.
pub fn name_of(db: State, user_id: Str) -> Text { set_apart(db.names.get(user_id) else "") }

// A browser would reorder the words around a right-to-left name, so that goes between the invisible
// marks that isolate it. A name's own marks are dropped, since they could break out of those.
fn set_apart(name: Str) -> Text {
  var plain = "", needs_isolating = false
  for letter in name.chars {
    if letter.is_unsafe_to_print() { continue }
    plain.push_char(letter)
    if runs_right_to_left(letter) { needs_isolating = true }
  }

  if needs_isolating { "\u{2068}{plain}\u{2069}" } else { plain }
}

// These are the blocks that Unicode keeps for such scripts.
table runs_right_to_left(letter: Char) -> Bool {
  '\u{590}'..='\u{8FF}'     => true
  '\u{FB1D}'..='\u{FDFF}'   => true
  '\u{FE70}'..='\u{FEFC}'   => true
  '\u{10800}'..='\u{10FFF}' => true
  '\u{1E800}'..='\u{1EFFF}' => true
  else                      => false
}

expect set_apart("José 山田 👩\u{200D}🔬") == "José 山田 👩\u{200D}🔬"
expect set_apart(each("Bo\u{200F}", "\u{61C}Bo", "\u{202D}Bo\u{202C}")) == "Bo"

// This is the name as it was typed, since an avatar takes its initials.
export query my_name(user: User, db: State) -> Text { db.names.get(user.id) else "" }

export query is_staff(user: User) -> Bool { user.role >= Role.staff.rank() }
export query is_admin(user: User) -> Bool { user.role >= Role.admin.rank() }

// The page calls this twice: the first call mails a code, and the second brings it. Without that, a
// stranger could take someone's address, and be given their records by staff who go by it. The
// function that's passed last runs in the transaction that adds the user. It can refuse them or
// save rows.
export mutation join(
  edit session: Session,
  name: NewName,
  email: Text,
  password: Password,
  code: Text?,
) by anyone {
  safe to repeat

  if not anyone_may_join { fail calls.forbidden("You need an invitation to join.") }
  account_mail.check_can_send()

  // No mail goes out for a name that's taken. A call with a code is only checked as it's saved,
  // since it may repeat one that has joined, and whose own account now has the name.
  if code is none { check_name_is_free(database.state(), name) }
  backend.sign_up_with_code(edit session, email, password, code, database, (draft, user) => {
    check_name_is_free(draft.state, name)
    draft.state.names.insert(user.id, name)
  })
}

export mutation sign_in(edit session: Session, email: Text, password: Password) by anyone {
  safe to repeat

  backend.sign_in(edit session, email, password, database)
}

export mutation change_password(
  edit session: Session,
  user: User,
  old_password: Password,
  new_password: Password,
) {
  backend.change_password(edit session, user, old_password, new_password, database, (_, _) => {})
}
