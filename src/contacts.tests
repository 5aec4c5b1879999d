import test_tabs { css }
import server/scenarios
import ./main { play }
import ./parish { Parish }

with scenarios

test "the priest can text a coordinator who has given her number" with test_tabs {
  play(() => {
    parish = Parish()
    ann = parish.ann.open_tab("/account")
    ann.type("Phone", "ask at the shop")
    ann.click("Save")
    expect ann.is_visible("Enter a phone number, such as +51 965 555 010.")
    ann.type("Phone", "+51 965 555 011")
    ann.click("Save")

    tab = parish.open(parish.priest)
    expect tab.texts(css(".asks a")) == ["Text ann"]
    link = tab.attribute("Text ann", "href") else ""
    expect link.starts_with("sms:+51965555011") and link.contains("Alto")
    expect parish.bo.send(Server.contacts.list()).is_empty()

    ann.type("Phone", "")
    ann.click("Save")
    expect parish.priest.send(Server.contacts.list()).is_empty()
  })
}

test "a number that can't be texted is refused" with test_tabs {
  play(() => {
    parish = Parish()
    ann = parish.ann.open_tab("/account")
    ann.type("Phone", each("51+ 965 555 011", "++51 965 555 011"))
    ann.click("Save")
    expect parish.priest.send(Server.contacts.list()).is_empty()
    expect ann.texts(css(".field-error")) == ["Enter a phone number, such as +51 965 555 010."]
  })
}

test "the longest name's button fits on a phone" with test_tabs {
  play(() => {
    parish = Parish()
    ann = parish.ann.open_tab("/account")
    ann.type("Name", "W".repeat(60))
    ann.type("Phone", "965 555 011")
    ann.click("Save")
    tab = parish.open(parish.priest)
    tab.resize(390, 800)
    expect tab.bounding_boxes(css(".asks a"))[0].width < 390.0
  })
}
