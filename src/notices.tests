// Who is mailed, and when.
import server/scenarios { kill, set_peer, start }
import ./main { play }
import ./storms
import ./testing/large_valley
import ./testing/mail { mail_to, once_mail_has_gone, whole_mail_to }
import ./testing/small_valley
import ./testing/valley { at }

with scenarios

test "a storm mails just the owners that it affected, once each" {
  play(() => {
    (valley, since) = (large_valley.before_storm(), once_mail_has_gone())
    var storm = large_valley.storm()
    storm.rainfall[1].inches = 1
    _ = valley.eve.send(Server.storms.add(storm))
    expect mail_to("ann", since)
      == ["- High Lake needs a check after March storm. - Orchard needs a check after March storm."]
    expect mail_to("bo", since) == ["- Summit needs a check after March storm."]
    expect mail_to("cy", since).is_empty() and mail_to("eve", since).is_empty()
  })
}

test "a correction mails only those whom it asks for something new" {
  play(() => {
    valley = large_valley.after_storm()
    valley.report("Beaver", :all_clear, time: "07:00")
    since = once_mail_has_gone()
    valley.correct_storm(storm => {
      storm.rainfall[0].inches = 4
      storm.ended_at = at("07:30")
    })

    expect mail_to("bo", since) == ["- Quarry needs a check after March storm."]
    expect mail_to("ann", since) == ["- Beaver needs a check after March storm."]
    expect mail_to("cy", since).is_empty()
    valley.give_dam("Lone Pond", to: "cy")
    expect mail_to("cy", since) == ["- Lone Pond needs a check after March storm."]
  })
}

test "a concern mails the engineers and the owners below it, even if the server is killed" {
  play(() => {
    (valley, since) = (large_valley.after_storm(), once_mail_has_gone())

    // The mail is all still waiting at the kill. One that the relay had just taken would go twice.
    set_peer("smtp", :down, optional: true)
    valley.report("Summit", :concern)
    kill()
    set_peer("smtp", :ok)
    start([])
    for name in ["eve", "admin"] {
      expect mail_to(name, since) == ["- There's a concern at Summit, in Alder."]
    }

    expect mail_to("ann", since) == ["- Orchard is below the concern at Summit."]
    expect mail_to("bo", since).is_empty() and mail_to("cy", since).is_empty()
  })
}

test "someone whose account is disabled gets no mail" {
  play(() => {
    (valley, since) = (large_valley.before_storm(), once_mail_has_gone())
    valley.set_disabled("bo", true)
    _ = valley.eve.send(Server.storms.add(large_valley.storm()))
    expect mail_to("bo", since).is_empty()
  })
}

test "an owner gets one mail for each recorded answer, and the dam's next owner gets none" {
  play(() => {
    (valley, since) = (small_valley.after_storm(), once_mail_has_gone())
    valley.record("Pond", :all_clear, "09:00", source: :state_inspection)
    valley.record("Up", :all_clear, "06:00")
    valley.record("Up", :all_clear, "08:00")
    valley.record("Up", :unreachable, "07:00")
    valley.report("Up", :all_clear)
    valley.give_dam("Up", to: "cy")
    expect mail_to("ann", since) == [
      "- An engineer recorded an all clear for Up, after March storm.",
      "- An engineer recorded an all clear for Up, after March storm.",
      "- An engineer recorded “unable to reach” for Up, after March storm.",
    ]
    for name in ["bo", "cy", "eve", "admin"] { expect mail_to(name, since).is_empty() }
  })
}

test "the engineers are told that an owner reported a concern only if one did" {
  play(() => {
    (valley, since) =
      (small_valley.without_pond().after(small_valley.storm()), once_mail_has_gone())
    is_recorded = each(false, true)
    if is_recorded { valley.record("Up", :concern, "08:00") } else { valley.report("Up", :concern) }

    mail = whole_mail_to("admin", since)
    expect mail.contains("An engineer has recorded a concern") == is_recorded
    expect mail.contains("An owner has reported a concern") != is_recorded
  })
}
