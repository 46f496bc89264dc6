// Signing in, and a user's own account.
import server/backend { Password, Request, Session, User }
import ../share/roles { Role }
import ./access { Action }
import ./addresses
import ./entry { Stamp }
import ./state { database, State, UserName }
import ./write_off { Side }

pub fn name_of(db: State, user_id: Str) -> UserName { db.names.get(user_id) else "Someone" }

// A Stamp, as it's shown.
pub data Byline { name: Text, at: Moment }

pub fn Byline.new(db: State, stamp: Stamp) -> Byline {
  Byline { name: name_of(db, stamp.user_id), at: stamp.at }
}

// The page only offers what's in `allowed`, and only offers write-offs to someone who has a `side`.
pub data Me { name: UserName, role: Role, allowed: List<Action>, side: Side? }

export query me(user: User, request: Request) -> Me {
  accounts = database.members()
  database.read(request, db => Me {
    name: name_of(db, user.id),
    role: roles.with_rank(user.role),
    allowed: Action.all.filter(action => access.may(user, action)),
    side: access.side(db, accounts, user),
  })
}

export mutation sign_in(edit session: Session, email: Text, password: Password) by anyone {
  safe to repeat

  // If older data has an account in each spelling, only the password says which is meant. So each
  // is tried in turn, and the caller is only refused if the last one fails too.
  spellings = addresses.saved_spellings(database.members(), addresses.from_field(email))
  for i, spelling in spellings {
    backend.sign_in(edit session, spelling, password, database) catch e {
      if i + 1 < spellings.size { continue }
      fail e
    }

    return
  }
}

export mutation change_password(
  edit session: Session,
  user: User,
  old_password: Password,
  new_password: Password,
) {
  backend.change_password(edit session, user, old_password, new_password, database, (_, _) => {})
}
