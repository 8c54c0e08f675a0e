// The example in README.md, step by step.
import test_tabs { css, open_tab }
import server/scenarios { start }
import ../main { play }
import ../helpers/accounts { sign_in_by_form }

test "the README's example goes from an empty server to a prize that's handed over"
    with scenarios, test_tabs {
  play(() => {
    start(["SMTP=", "MAIL_FROM=", "SITE_URL="])
    tab = open_tab("/")
    sign_in_by_form(tab, "manager", "a-password")

    for label in ["People", "Invite someone"] { tab.click(label) }
    tab.type("Their name", "Ann Lee")
    tab.type("Their email", "ann@example.com")
    for label in ["Invite", "Games", "Set up a game"] { tab.click(label) }

    tab.type("Away team", "Packers")
    tab.type("Home team", "Bears")
    tab.type("Title", "Week 1")
    tab.type("Kickoff", "2027-03-07T18:00")
    for (quarter, prize) in [
      ("1st", "Tape"), ("2nd", "Wrench"), ("3rd", "Cutter"), ("4th", "Torch"),
    ] {
      tab.type("{quarter} quarter", prize)
    }

    tab.click("Open the grid")
    expect tab.is_visible("Claim for a customer")
    tab.type("Customer", "Ann")
    tab.press("enter")
    for label in ["Square 1, free", "Lock the grid", "Lock and draw"] { tab.click(label) }

    (to_the_left, above) = (tab.texts(css("tbody .digit"))[0], tab.texts(css("thead .digit"))[0])
    tab.click("Correct the score")
    tab.type("Packers, Q1", to_the_left)
    tab.type("Bears, Q1", above)
    tab.click("Save")
    expect tab.texts(css(".holding > *")) == ["Holding now", "Ann Lee", "for Tape"]

    for label in ["End the 1st quarter", "End it", "Prize desk"] { tab.click(label) }
    tab.click("Hand over Tape to Ann Lee")
    expect tab.is_visible("Hand over Tape to Ann Lee?")
    tab.click("Hand it over")
    expect tab.has_text(css("tbody tr:has(strong)"), "Collected")
  })
}
