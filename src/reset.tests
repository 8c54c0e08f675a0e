import test_tabs { css, open_tab }
import server/scenarios { anonymous, checkpoint, wait }
import ./account
import ./main { play }
import ./people
import ./helpers/accounts { new_customer, sign_in_by_form }
import ./helpers/mailbox { mailed_code, mails_to }
import ./helpers/shop { new_shop }

test "a mailed link replaces a forgotten password, and works once" with scenarios, test_tabs {
  play(() => {
    (old_session, tab, since) = (new_customer("ann"), open_tab("/"), checkpoint())
    tab.click("Forgot your password?")
    tab.type("Email", "ann@example.com")
    tab.click("Send a link")
    code = mailed_code("ann", since)

    tab.visit("/reset#{code}")
    tab.type("Password", "another-password")
    tab.click("Set password")
    tab.click("Sign in with it")
    sign_in_by_form(tab, "ann", "another-password")
    expect tab.is_visible("Sign out")
    expect old_session.send(Server.account.me()) fails e and e.kind is :signed_out
    expect anonymous().send(Server.reset.set_password(code, "a-third-password")) fails _
  })
}

test "asking twice sends one link, and someone who hasn't accepted gets the same reply and none"
    with scenarios, test_tabs {
  play(() => {
    new_shop().sam.send(Server.people.invite("cy", "cy@example.com", :customer))
    wait(20s)
    since = checkpoint()
    for name in ["ann", "ann", "cy"] {
      tab = open_tab("/forgot-password", browser: name)
      tab.type("Email", "{name}@example.com")
      tab.click("Send a link")
      expect tab.texts(css("form [role=status]")) == [
        "If that address has an account, a link is on its way. We send at most one every ten minutes. If your invitation has expired, ask to be invited again.",
      ]
      wait(20s)
    }

    wait(11m, jumps: 11)
    expect mails_to("ann", since).map(mail => mail.header("subject")) == ["Reset your password"]
    expect mails_to("cy", since).is_empty()
  })
}
