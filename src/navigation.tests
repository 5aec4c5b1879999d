// The navigation bar, and the links on the screens that it leads to.
import test_tabs { css }
import server/scenarios
import ./main { play }
import ./parish { Parish }
import ./people { invited }

with scenarios

test "Next round leads from Giving to the screen where a coordinator pledges" with test_tabs {
  play(() => {
    tab = Parish().ann.open_tab("/giving")
    tab.click("Next round")
    expect tab.address() == "/" and tab.is_visible("What can Alto give?")
  })
}

data Screen { link: Text, address: Text, heading: Text }

const in_bar: List<Screen> = [
  Screen { link: "Next round", address: "/", heading: "Lent round" },
  Screen { link: "All rounds", address: "/rounds", heading: "All rounds" },
  Screen { link: "Giving", address: "/giving", heading: "Giving in 2027" },
  Screen { link: "Villages", address: "/villages", heading: "Villages" },
  Screen { link: "People", address: "/people", heading: "People" },
]

test "on every screen, each link has an address, and each in the bar opens its own screen"
    with test_tabs {
  set_time_limit(5m)
  play(() => {
    parish = Parish()
    who = each("priest", "coordinator", "onlooker")
    person = match who {
      "priest" => copy parish.priest
      "coordinator" => copy parish.ann
      else => invited("cy").0
    }

    offered = in_bar.filter(it => who == "priest" or it.link != "People")
    others: List<Text> = [
      "/rounds/{parish.round_id}",
      "/rounds/{parish.round_id}/edit",
      "/plan",
      "/account",
    ]
    tab = person.open_tab("/")
    for start in offered.map(it => copy it.address) + others {
      tab.visit(start)
      expect tab.count(css("a:not([href])")) == 0
      expect tab.texts(css("header nav a")) == offered.map(it => copy it.link)
      for screen in offered.filter(it => it.address != start) {
        tab.click(css("header nav a", text: screen.link))
        expect tab.address() == screen.address and tab.texts(css("h1")) == [screen.heading]
        expect tab.texts(css("header nav [aria-current]")) == [screen.link]
        tab.back()
      }
    }
  })
}

test "Next round works on a phone, and by keyboard" with test_tabs {
  play(() => {
    tab = Parish().ann.open_tab("/account")
    if each(true, false) {
      tab.resize(360, 640)
      tab.tap("Next round")
    } else {
      tab.press_in("River Round", "tab")
      expect tab.is_focused("Next round")
      tab.press("enter")
    }

    expect tab.address() == "/" and tab.is_visible("What can Alto give?")
  })
}
