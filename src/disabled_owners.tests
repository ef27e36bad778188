// An owner whose account is disabled gets no mail and can't sign in, so the board has to say so.
import test_tabs { BrowserTab, css }
import server/scenarios { becomes_true }
import ./main { play }
import ./testing/large_valley
import ./testing/mail { mail_to, once_mail_has_gone }
import ./testing/screens { call_list, open_board }
import ./testing/small_valley

with scenarios, test_tabs

test "the call list says that an owner is disabled, until she's enabled, which mails nobody" {
  play(() => {
    before = small_valley.without_pond()
    before.set_disabled("ann", true)
    valley = before.after(small_valley.storm())
    tab = open_board(valley)
    expect call_list(tab) == "Up, Low"
    expect tab.texts(css(".contact > span")) == ["ann", "Account disabled", "bo"]

    since = once_mail_has_gone()
    valley.set_disabled("ann", false)
    expect becomes_true(15s, () => tab.texts(css(".contact > span")) == ["ann", "bo"])
    for name in ["ann", "bo", "eve", "admin"] { expect mail_to(name, since).is_empty() }
  })
}

// Goes by the screen's text, so that it also covers a place that's added later. Returns how often
// Ann is named, how often the words come next, and how often they're there at all.
fn mentions(tab: BrowserTab) -> (Int, Int, Int) {
  screen = tab.screen()
  after_name = screen.split_text("ann")[1..]
  (
    after_name.size,
    after_name.count(rest => rest.trim().starts_with("Account disabled")),
    screen.split_text("Account disabled").size - 1,
  )
}

test "the words are beside each mention of a disabled owner, but only in an open roll call" {
  play(() => {
    valley = large_valley.after_storm()
    valley.report("High Lake", :concern)
    valley.report("Beaver", :unreachable)
    (is_disabled, is_closed) = (each(true, false), each(false, true))
    valley.set_disabled("ann", is_disabled)
    if is_closed {
      valley.resolve_all()
      valley.close()
    }

    // Each of her three dams is on the first two tabs, and the drawer opens over the second.
    tab = open_board(valley)
    for (target, named) in [
      ("Call list", 3), ("Rainfall", 0), ("Every answer", 3), ("Orchard", 4),
    ] {
      tab.click(target)
      marked = if is_disabled and not is_closed { named } else { 0 }
      expect mentions(tab) == (named, marked, marked)
    }
  })
}
