import test_tabs { open_tab }
import server/scenarios { anonymous }
import ./coop { joined }
import ./main { play }
import ./screens { sign_in_by_form }

test "signing in takes the right password, which its owner can change" with scenarios, test_tabs {
  play(() => {
    (_, tab) = (joined("ann"), open_tab("/"))
    sign_in_by_form(tab, "ann", "a-wrong-one")
    expect tab.is_visible("Those details don't match an account.")
    sign_in_by_form(tab, "ann", "a-password")
    tab.visit("/account")
    tab.type("Current password", "a-password")
    tab.type("New password", "another-password")
    tab.click("Change password")
    expect tab.is_visible("Your password has been changed.")
  })
}

test "a visitor's call to join is refused, with or without a code" with scenarios {
  play(() => {
    for code in [none, some(Text("")), some(Text("123456"))] {
      reply = anonymous().post_call(Server.account.join("Bo", "bo@example.com", "a-password", code))
      expect reply.status() == 403 and reply.contains("You need an invitation to join.")
    }

    expect anonymous().send(Server.account.sign_in("bo@example.com", "a-password")) fails _
  })
}

test "a member corrects their own name" with scenarios, test_tabs {
  play(() => {
    ann = joined("ann")
    tab = ann.open_tab("/account")
    tab.type("Your name", "Ann Friesen")
    tab.click("Save name")
    expect ann.send(Server.account.me()).name == "Ann Friesen"
  })
}
