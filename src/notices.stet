// Who has to be told what. Many changes can ask an owner for a check: a new storm, a correction, a
// lower trigger or a new owner. So no mutation decides that. After every change, this compares the
// notices that stand with those that stood before, and mails the new ones.
import server/backend { Tx }
import ./letters { Letter }
import ./lookups
import ./model/river
import ./roles
import ./state { State }

// No mail has a note in it, since mail is forwarded and left on screens.
table Kind | subject: Str                             | request: Str {
  asked    | "Please check your dam"                  | "Once it's safe, inspect each of these and tell us what you found. Only an inspection made after the storm ended can count as all clear."
  flagged  | "There's a concern upstream of your dam" | "More water may be coming, even if you've reported all clear."
  concern  | "An owner has reported a concern"        | "Every dam downstream of it has been flagged."
}

// `cause_id` is a storm's or a concern's.
data Notice { member_id: Text, kind: Kind, cause_id: Text, dam_id: Text }

// Each person gets one mail of each kind, however many dams it's about.
pub fn send_new(before: State, after: State, edit tx: Tx) {
  dam_ids = touched_dams(before, after)
  if dam_ids.is_empty() { return }
  engineer_ids = tx.members.list().items.filter(it => roles.is_engineer(it.role)).map(it => it.id)
  already_sent = standing(before, dam_ids, engineer_ids)
  var lists = Map<(Text, Kind), Text>()
  for notice, line in standing(after, dam_ids, engineer_ids) {
    if already_sent.has(notice) { continue }
    lists.get_or_insert((notice.member_id, notice.kind), "").add("- {line}\n")
  }

  for (member_id, kind), list in lists {
    letters.send(edit tx, Letter {
      member_id,
      subject: kind.subject,
      text: "{list}\n{kind.request}",
    })
  }
}

// Returns the dams for which this change could bring a request.
fn touched_dams(before: State, after: State) -> List<Text> {
  same_storms = after.storms.all_changes(before.storms, (_, _, _) => false)
    and after.closings.all_changes(before.closings, (_, _, _) => false)
  if not same_storms { return after.dams.all().keys() }

  var ids = List<Text>()
  _ = after.dams.all_changes(before.dams, (id, _, _) => {
    ids.push(id)
    true
  })

  _ = after.reports.all_changes(before.reports, (_, _, report) => {
    if report is some(saved) { ids.push(saved.dam_id) }
    true
  })

  ids
}

// Returns each notice with its line in a mail.
fn standing(db: State, dam_ids: [Text], engineer_ids: [Text]) -> Map<Notice, Text> {
  var notices = Map<Notice, Text>()
  add_warnings(edit notices, db, engineer_ids)
  add_requests(edit notices, db, dam_ids)
  notices
}

fn add_warnings(edit notices: Map<Notice, Text>, db: State, engineer_ids: [Text]) {
  dams = db.dams.all().to_map()
  for cause_id, concern in lookups.open_concerns(db) {
    source = dams.get(concern.dam_id) else continue
    for member_id in engineer_ids {
      notice = Notice { member_id, kind: :concern, cause_id, dam_id: concern.dam_id }
      notices[notice] = "There's a concern at {source.name}, in {source.county}."
    }

    for dam_id in river.below(dams, concern.dam_id) {
      dam = dams.get(dam_id) else continue
      member_id = dam.owner_id else continue
      notice = Notice { member_id, kind: :flagged, cause_id, dam_id }
      notices[notice] = "{dam.name} is below the concern at {source.name}."
    }
  }
}

fn add_requests(edit notices: Map<Notice, Text>, db: State, dam_ids: [Text]) {
  touched = Set.of(dam_ids)
  for cause_id, storm in lookups.open_storms(db) {
    for line in lookups.roll_of(db, cause_id, storm, dam_ids) {
      if not (touched.has(line.dam_id) and line.is_asked and line.answer == :silent) { continue }
      member_id = line.dam.owner_id else continue
      notice = Notice { member_id, kind: :asked, cause_id, dam_id: line.dam_id }
      notices[notice] = "{line.dam.name} needs a check after {storm.name}."
    }
  }
}
