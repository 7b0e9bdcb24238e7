// Joining, signing in, and a user's own account.
import unicode
import server/backend { Password, Session, User }
import ./account_mail
import ./bots { Bot }
import ./state { database, State }

pub type UserName = state.UserName

pub fn name_of(db: State, player: Str) -> Text {
  if Bot.from_name(player) is some(bot) { return bot.title }
  saved = db.names.get(player) else panic("joining saves a name")
  in_one_paragraph(without_direction_controls(saved))
}

// To a browser, each of these ends a paragraph, and with it the page's hold on a name's direction.
fn in_one_paragraph(name: Str) -> Text {
  unicode.split_where(name, c => c is '\u{1c}'..='\u{1e}' | '\u{85}' | '\u{2029}').join(" ")
}

// These are invisible, and would turn the rest of a line backwards, with other people's names in
// it.
fn without_direction_controls(name: Str) -> Text {
  unicode.split_where(name, c => c is '\u{202a}'..='\u{202e}' | '\u{2066}'..='\u{2069}').join("")
}

export query my_name(user: User, db: State) -> Text { name_of(db, user.id) }

// The page calls this twice: the first call mails a code, and the second brings it. Without that, a
// stranger could take someone's address. The function that's passed last runs in the transaction
// that adds the user. It can refuse them or save rows.
export mutation join(
  edit session: Session,
  name: UserName,
  email: Text,
  password: Password,
  code: Text?,
) by anyone {
  safe to repeat

  account_mail.check_can_send()
  backend.sign_up_with_code(edit session, email, password, code, database, (draft, user) => {
    draft.state.names.insert(user.id, name)
  })
}

export mutation sign_in(edit session: Session, email: Text, password: Password) by anyone {
  safe to repeat

  backend.sign_in(edit session, email, password, database)
}

export mutation change_password(
  edit session: Session,
  user: User,
  old_password: Password,
  new_password: Password,
) {
  backend.change_password(edit session, user, old_password, new_password, database, (_, _) => {})
}
