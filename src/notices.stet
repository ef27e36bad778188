// Who has to be told what. Many changes can ask an owner for a check: a new storm, a correction, a
// lower trigger or a new owner. So no mutation decides that. After every change, this compares the
// notices that are due with those that were due before, and mails the new ones.
import server/backend { Tx }
import ./letters { Letter }
import ./lookups
import ./meaning
import ./model/report { Finding, Report }
import ./model/river
import ./roles
import ./state { State }

// No mail has a note in it, since mail is forwarded and left on screens.
table Kind         | subject: Str                             | request: Str {
  needs_check      | "Please check your dam"                  | "Once it's safe, inspect each of these and tell us what you found. Only an inspection made after the storm ended can count as all clear."
  flagged          | "There's a concern upstream of your dam" | "More water may be coming, even if you've reported all clear."
  concern          | "An owner has reported a concern"        | "Every dam downstream of it has been flagged."
  recorded_concern | "An engineer has recorded a concern"     | "Every dam downstream of it has been flagged."
}

// `cause_id` is a storm's or a concern's.
data Notice { member_id: Text, kind: Kind, cause_id: Text, dam_id: Text }

// Each person gets one mail of each kind, however many dams it's about.
pub fn send_new(before: State, after: State, edit tx: Tx) {
  dam_ids = touched_dams(before, after)
  if dam_ids.is_empty() { return }
  send_receipts(before, after, edit tx)
  engineer_ids = tx.members.list().items.filter(it => roles.is_engineer(it.role)).map(it => it.id)
  already_sent = notices_due(before, dam_ids, engineer_ids)
  var lists = Map<(Text, Kind), Text>()
  for notice, line in notices_due(after, dam_ids, engineer_ids) {
    if already_sent.has(notice) { continue }
    lists.get_or_insert((notice.member_id, notice.kind), "").add("- {line}\n")
  }

  for (member_id, kind), list in lists {
    letters.send(edit tx, Letter {
      member_id,
      subject: kind.subject,
      text: "{list}\n{kind.request}",
    })
  }
}

// Tells an owner what was recorded for their dam, so that they can catch a mistake. That isn't a
// notice that stays due, or the dam's next owner would be sent it too.
fn send_receipts(before: State, after: State, edit tx: Tx) {
  for (report, is_new) in changed_reports(before, after) {
    if not is_new or report.source is none { continue }
    dam = after.dams.get(report.dam_id) else continue
    member_id = dam.owner_id else continue
    storm = after.storms.get(report.storm_id) else continue
    line = "An engineer recorded {in_words(report.finding)} for {dam.name}, after {storm.name}."
    letters.send(edit tx, Letter {
      member_id,
      subject: "An answer was recorded for your dam",
      text: "- {line}\n\nIf that's a mistake, phone the engineer.",
    })
  }
}

table in_words(finding: Finding) -> Str {
  :all_clear   => "an all clear"
  :concern     => "a concern"
  :unreachable => "“unable to reach”"
}

// Returns the dams for which this change could bring a request.
fn touched_dams(before: State, after: State) -> List<Text> {
  same_storms = after.storms.all_changes(before.storms, (_, _, _) => false)
    and after.closings.all_changes(before.closings, (_, _, _) => false)
  if not same_storms { return after.dams.all().keys() }

  changed_dam_ids(before, after) + changed_reports(before, after).map(((it, _)) => it.dam_id)
}

// The store has no loop over just the rows that a change touched, and comparing whole tables would
// slow every change. `all_changes` visits just those rows, for as long as it's answered true, so
// this and `changed_reports` use it as that loop.
fn changed_dam_ids(before: State, after: State) -> List<Text> {
  var ids = List<Text>()
  _ = after.dams.all_changes(before.dams, (id, _, _) => {
    ids.push(id)
    true
  })

  ids
}

// Returns each as it is now, and whether it's new.
fn changed_reports(before: State, after: State) -> List<(Report, Bool)> {
  var changed = List<(Report, Bool)>()
  _ = after.reports.all_changes(before.reports, (_, earlier, report) => {
    if report is some(saved) { changed.push((saved, earlier is none)) }
    true
  })

  changed
}

// Returns each notice with its line in a mail.
fn notices_due(db: State, dam_ids: [Text], engineer_ids: [Text]) -> Map<Notice, Text> {
  var notices = Map<Notice, Text>()
  add_warnings(edit notices, db, engineer_ids)
  add_requests(edit notices, db, dam_ids)
  notices
}

fn add_warnings(edit notices: Map<Notice, Text>, db: State, engineer_ids: [Text]) {
  claim every notice: Notice {
    notices.has(notice) == ((old notices).has(notice) or is_warning(db, engineer_ids, notice))
  }

  dams = db.dams.all().to_map()
  concerns = lookups.open_concerns(db.reports)
  for cause_id, concern in concerns {
    invariant every other: Notice {
      notices.has(other)
        == ((old notices).has(other)
          or (is_warning(db, engineer_ids, other) and not _rest.has(other.cause_id)))
    }

    spec earlier = notices
    source = dams.get(concern.dam_id) else continue
    kind: Kind = if concern.source is none { :concern } else { :recorded_concern }
    for done, member_id in engineer_ids {
      invariant every other: Notice {
        is_done = other.cause_id == cause_id
          and other.kind == kind
          and any i in 0..done { engineer_ids[i] == other.member_id }
        notices.has(other)
          == (earlier.has(other) or (is_warning(db, engineer_ids, other) and is_done))
      }

      notice = Notice { member_id, kind, cause_id, dam_id: concern.dam_id }
      notices[notice] = "There's a concern at {source.name}, in {source.county}."
    }

    below = river.below(dams, concern.dam_id)
    proof river.flows_alike(SpecMap.of(dams), db.dams.contents(), concern.dam_id)
    for done, dam_id in below {
      invariant every other: Notice {
        is_done = other.cause_id == cause_id
          and (other.kind == kind or any i in 0..done { below[i] == other.dam_id })
        notices.has(other)
          == (earlier.has(other) or (is_warning(db, engineer_ids, other) and is_done))
      }

      dam = dams.get(dam_id) else continue
      member_id = dam.owner_id else continue
      notice = Notice { member_id, kind: :flagged, cause_id, dam_id }
      notices[notice] = "{dam.name} is below the concern at {source.name}."
    }
  }
}

fn add_requests(edit notices: Map<Notice, Text>, db: State, dam_ids: [Text]) {
  claim every notice: Notice {
    notices.has(notice) == ((old notices).has(notice) or is_request(db, dam_ids, notice))
  }

  touched = Set.of(dam_ids)
  storms = lookups.open_storms(db)
  for cause_id, storm in storms {
    invariant every other: Notice {
      notices.has(other)
        == ((old notices).has(other)
          or (is_request(db, dam_ids, other) and not _rest.has(other.cause_id)))
    }

    spec earlier = notices
    lines = lookups.roll_of(db, cause_id, storm, dam_ids)
    for done, line in lines {
      invariant every other: Notice {
        is_done = other.cause_id == cause_id
          and any i in 0..done { lines[i].dam_id == other.dam_id }
        notices.has(other) == (earlier.has(other) or (is_request(db, dam_ids, other) and is_done))
      }

      if not (touched.has(line.dam_id) and line.is_on_call_list()) { continue }
      member_id = line.dam.owner_id else continue
      notice = Notice { member_id, kind: :needs_check, cause_id, dam_id: line.dam_id }
      notices[notice] = "{line.dam.name} needs a check after {storm.name}."
    }
  }
}

// ## The rules, for claims

// An owner is sent a request for each of their dams that's on an open storm's call list.
spec fn is_request(db: State, dam_ids: [Text], notice: Notice) -> Bool {
  notice.kind == :needs_check
    and dam_ids.has(notice.dam_id)
    and meaning.owns(db, notice.member_id, notice.dam_id)
    and meaning.open_storm(db, notice.cause_id) is some(storm)
    and meaning.standing(db, notice.cause_id, storm, notice.dam_id) == :silent
}

// Each engineer is warned of an open concern, and so is the owner of each dam below it. It's only
// called an owner's if it is one.
spec fn is_warning(db: State, engineer_ids: [Text], notice: Notice) -> Bool {
  report = db.reports.row(notice.cause_id) else return false
  report.finding == :concern
    and report.resolution is none
    and db.dams.row(report.dam_id) is not none
    and match notice.kind {
      :needs_check => false
      :concern | :recorded_concern => engineer_ids.has(notice.member_id)
        and notice.dam_id == report.dam_id
        and (notice.kind == :concern) == (report.source is none)
      :flagged => meaning.owns(db, notice.member_id, notice.dam_id)
        and river.flows_to(db.dams.contents(), report.dam_id, notice.dam_id)
    }
}
