import test_tabs { css }
import server/scenarios
import ./account { joined, signed_in }
import ./main { play }

with scenarios

const usual = Timing { span: 30, notice: 7 }

test "the owner chooses the span, but not one of no days" with test_tabs {
  play(() => {
    owner = signed_in("owner")
    tab = owner.open_tab("/settings")
    expect tab.value("Days to join") == "30" and tab.value("Days of notice") == "7"
    tab.type("Days to join", "0")
    tab.click("Save span")
    expect tab.is_visible("Choose from 1 to 365 days.")
    tab.type("Days to join", "21")
    tab.type("Days of notice", "5")
    tab.click("Save span")
    expect owner.send(Server.studio.current()).timing == Timing { span: 21, notice: 5 }
  })
}

test "today is the date in the studio's time zone" with test_tabs {
  play(() => {
    // It's just after 09:00 UTC, which is still the evening before in Hawaii.
    tab = signed_in("owner").open_tab("/settings")
    expect tab.has_text(css("main"), "it's Monday, March 1, 2027")
    tab.type(css("input[role=combobox]"), "honol")
    tab.click("Pacific/Honolulu")
    tab.click("Save time zone")
    expect tab.has_text(css("main"), "it's Sunday, February 28, 2027")
  })
}

test "an unknown zone is refused, and so is a save from a screen that's out of date" {
  play(() => {
    owner = signed_in("owner")
    expect owner.send(Server.studio.set_zone(Edit.of(none, "Mars/Olympus"))) fails e
      and e.message == "Choose a time zone from the list."
    _ = owner.send(Server.studio.set_timing(Edit.of(usual, Timing { ..usual, span: 14 })))
    expect owner.send(Server.studio.set_timing(Edit.of(usual, Timing {
      ..usual,
      notice: 3,
    }))) fails e and e.code == "changed_elsewhere"
  })
}

test "the front desk can't change the settings" with test_tabs {
  play(() => {
    (ann, refusal) = (joined("ann"), "Only the owner can change the settings.")
    expect ann.open_tab("/settings").is_visible(refusal)
    expect ann.send(Server.studio.set_timing(Edit.of(usual, Timing { ..usual, span: 14 }))) fails e
      and e.message == refusal
    expect ann.send(Server.studio.set_zone(Edit.of(none, "Europe/Oslo"))) fails e
      and e.message == refusal
  })
}
