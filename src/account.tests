import test_tabs { css, open_tab }
import server/scenarios { anonymous, checkpoint, wait }
import ./main { play }
import ./people
import ./reset
import ./helpers/accounts { invited, new_customer, sign_in_by_form, signed_in }
import ./helpers/grids { new_game, owners }
import ./helpers/mailbox { mailed_code }

test "signing in takes the right password, which its owner can change" with scenarios, test_tabs {
  play(() => {
    (_, tab) = (new_customer("ann"), open_tab("/"))
    sign_in_by_form(tab, "ann", "a-wrong-one")
    expect tab.is_visible("Those details don't match an account.")
    sign_in_by_form(tab, "ann", "a-password")
    tab.visit("/account")
    tab.type("Current password", "a-password")
    tab.type("New password", "another-password")
    tab.click("Change password")
    expect tab.is_visible("Your password has been changed.")
  })
}

test "a visitor can't join, and is told to ask at the counter" with scenarios, test_tabs {
  play(() => {
    since = checkpoint()
    (email, code) = (each("cy@example.com", "cy+1@example.com"), each("null", `"123456"`))

    // This is what a page from before the invitations would send.
    body = "\{\"name\":\"Cy\",\"email\":\"{email}\",\"password\":\"a-password\",\"code\":{code}\}"
    reply = anonymous().post("/_calls/account/join", body)
    expect reply.status() == 400 and reply.contains("This page is out of date.")
    anonymous().send(Server.reset.send_link(email))
    wait(1m)
    expect since.outgoing_calls("MAIL").is_empty()
    everyone = signed_in("manager").send(Server.people.list())
    expect everyone.map(person => person.email) == ["manager@example.com"]

    tab = open_tab("/")
    expect tab.texts(css("button, a")) == ["Sign in", "Forgot your password?"]
    expect tab.has_text(css(".sign-in"), "Ask at the counter")
  })
}

test "a newcomer whom staff invite sets a password and claims a square" with scenarios, test_tabs {
  play(() => {
    (manager, (sam, _)) = (signed_in("manager"), invited("sam", :staff))
    (id, till, since) = (new_game(manager), sam.open_tab("/people"), checkpoint())
    till.click("Invite someone")
    till.type("Their name", "Cy")
    till.type("Their email", "cy@example.com")
    till.click("Invite")

    phone = open_tab("/reset#{mailed_code("cy", since)}", browser: "phone")
    phone.type("Password", "cys-password")
    phone.click("Set password")
    phone.click("Sign in with it")
    sign_in_by_form(phone, "cy", "cys-password")
    phone.visit("/games/{id}")
    phone.click(css("#square-7"))
    expect owners(sam, id) == ["7 Cy"]
  })
}

test "a customer can't invite anyone" with scenarios {
  play(() => {
    inviting = Server.people.invite("Cy", "cy+1@example.com", :customer)
    expect new_customer("cy").send(inviting) fails e and e.kind is :forbidden
    expect anonymous().send(inviting) fails e and e.kind is :signed_out
  })
}
