// Proves that no reply to an owner depends on another owner's notes, on why their concerns were
// resolved, or on the notes, reasons and names that are kept for the engineers. Nothing calls this
// code. It covers each export that takes a `User` and the State, so add any new one. It says
// nothing of mail, of timing, or of what an engineer passes on.
import server/backend { Tx, User }
import server/private_rows { Private }
import ./access
import ./account
import ./checks { Answered, checks_in }
import ./filing { ChosenAgo, Inspected }
import ./history
import ./lookups
import ./model/report { Finding, Note }
import ./model/storm { Storm }
import ./state { State, engineers_only }

// Whether the user is an owner, and these differ only in other people's private rows.
spec fn differ_in_secrets(one: State, other: State, user: User) -> Bool {
  user.role == 0
    and identical(one, State {
      ..other,
      notes: one.notes,
      reasons: one.reasons,
      informants: one.informants,
    })
    and every id: Text {
      is_same_or_hidden(one.notes.row(id), other.notes.row(id), user.id)
        and is_same_or_hidden(one.reasons.row(id), other.reasons.row(id), user.id)
        and is_same_or_hidden(one.informants.row(id), other.informants.row(id), user.id)
    }
}

spec fn is_same_or_hidden(one: Private<Text>?, other: Private<Text>?, user_id: Text) -> Bool {
  identical(one, other) or (is_hidden(one, user_id) and is_hidden(other, user_id))
}

spec fn is_hidden(row: Private<Text>?, user_id: Text) -> Bool {
  row?.owner != user_id or row?.owner == engineers_only
}

// ## The exports

pub proof fn me_keeps_secrets(one: State, other: State, user: User) {
  require differ_in_secrets(one, other, user)

  claim identical(account.me(user, one), account.me(user, other))
}

// There's no refusal to compare, since `mine` claims that it always succeeds.
pub proof fn mine_keeps_secrets(one: State, other: State, user: User) {
  require differ_in_secrets(one, other, user)
  require checks.mine(user, one) returns _
  require checks.mine(user, other) returns _

  claim identical(checks.mine(user, one), checks.mine(user, other))

  storms = lookups.open_storms(one)
  prove identical(storms, lookups.open_storms(other))
  prove every id, storm in storms {
    identical(checks_in(one, user, id, storm), checks_in(other, user, id, storm))
  } by {
    checks_agree(one, other, user, id, storm)
  }
}

pub data Sent {
  storm_id: Text,
  dam_id: Text,
  finding: Finding,
  inspected: Inspected,
  note: Note,
  chosen_ago: ChosenAgo?,
}

// A report gets the same reply in both, or is refused in the same words.
pub fn send_report_keeps_secrets(
  edit one: State,
  edit other: State,
  edit tx: Tx,
  user: User,
  sent: Sent,
) -> ProofOnly<Bool> fails nothing {
  claim result

  spec are_alike = differ_in_secrets(one, other, user)
  first = outcome(() => send(user, edit one, edit tx, sent))
  second = outcome(() => send(user, edit other, edit tx, sent))

  // The refusals and the replies are quicker to compare apart.
  prove if are_alike { identical(first.1, second.1) }
  prove if are_alike { identical(first.0, second.0) }
  proof_only(not are_alike or identical(first, second))
}

fn send(user: User, edit db: State, edit tx: Tx, sent: Sent) -> Answered {
  Sent { storm_id, dam_id, finding, inspected, note, chosen_ago } = sent
  checks.send_report(
    user,
    edit db,
    edit tx,
    storm_id,
    dam_id,
    finding,
    inspected,
    note: note,
    chosen_ago: chosen_ago,
  )
}

fn outcome<E>(call: fn() -> Answered fails E) -> (Answered?, E?) {
  reply = call() catch failure { return (none, some(failure)) }
  (some(reply), none)
}

// ## What they call

proof fn checks_agree(one: State, other: State, user: User, id: Text, storm: Storm) {
  require differ_in_secrets(one, other, user)
  require checks_in(one, user, id, storm) returns _
  require checks_in(other, user, id, storm) returns _

  claim identical(checks_in(one, user, id, storm), checks_in(other, user, id, storm))

  lines_agree(one, other, user, id, storm)
  lines = access.own_lines(one, user, id, storm)
  prove identical(lines, access.own_lines(other, user, id, storm))
  prove every line in lines {
    identical(
      history.of_dam(one, user, id, storm, line.dam_id),
      history.of_dam(other, user, id, storm, line.dam_id),
    )
  } by {
    histories_agree(one, other, user, id, storm, line.dam_id)
  }
}

proof fn lines_agree(one: State, other: State, user: User, id: Text, storm: Storm) {
  require differ_in_secrets(one, other, user)

  claim identical(access.own_lines(one, user, id, storm), access.own_lines(other, user, id, storm))
}

proof fn histories_agree(
  one: State,
  other: State,
  user: User,
  id: Text,
  storm: Storm,
  dam_id: Text,
) {
  require differ_in_secrets(one, other, user)

  claim identical(
    history.of_dam(one, user, id, storm, dam_id),
    history.of_dam(other, user, id, storm, dam_id),
  )
}
