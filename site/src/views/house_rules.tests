import test_tabs { css }
import ../pages { open_with }

test "the rules are given with the figures that the board goes by" with test_tabs {
  tab = open_with([])
  tab.click("House rules")
  expect tab.texts(css(".house-rules p"))[3..5] == [
    "At most 2 hot treatments a day, with 2 hours between them. The hot ones are thermal baths, herbal baths and mud packs.",
    "At most 3 treatments a day, and none twice. There's a clear day between weight baths, and between mud packs.",
  ]
  expect tab.texts(css("tbody td, tbody th"))[20..25] == ["Mud pack", "Hévíz", "30", "60", "30"]
}

test "closures, absences and rebooking are explained" with test_tabs {
  tab = open_with([])
  tab.click("House rules")
  expect tab.texts(css(".house-rules h3"))[6..9]
    == ["A closure holds the room", "An absence holds the guest", "What's in the way is rebooked"]
  expect tab.texts(css(".house-rules p"))[8].contains("at least 30 minutes off")
}

test "exchanges are explained" with test_tabs {
  tab = open_with([])
  tab.click("House rules")
  expect tab.texts(css(".house-rules h3"))[9..]
    == ["One treatment for another", "An exchange keeps the rules", "Taking an exchange back"]
  expect tab.texts(css(".house-rules p"))[11].contains("They need an unplaced one")
}
