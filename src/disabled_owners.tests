// An owner whose account is disabled gets no mail and can't sign in, so the board has to say so.
import test_tabs { css }
import server/scenarios { becomes_true }
import ./boards { call_list, open_board }
import ./main { play }
import ./notices { mail_to, once_mail_has_gone }
import ./people
import ./valley { Valley }

with scenarios, test_tabs

fn set_ann_disabled(valley: Valley, is_disabled: Bool) {
  valley.eve.send(Server.people.set_disabled(people.id_of(valley.eve, "ann"), is_disabled))
}

test "the call list says that an owner is disabled, until she's enabled, which mails nobody" {
  play(() => {
    before = Valley.up_and_low()
    set_ann_disabled(before, true)
    valley = before.after_rain(3)
    tab = open_board(valley)
    expect call_list(tab) == "Up, Low"
    expect tab.texts(css(".contact > span")) == ["ann", "Account disabled", "bo"]

    since = once_mail_has_gone()
    set_ann_disabled(valley, false)
    expect becomes_true(15s, () => tab.texts(css(".contact > span")) == ["ann", "bo"])
    for name in ["ann", "bo", "eve", "admin"] { expect mail_to(name, since).is_empty() }
  })
}
