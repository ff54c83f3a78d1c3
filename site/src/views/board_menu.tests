import test_tabs { css }
import ../pages {
  back_up, choose_backup, guest_day, open_spa, open_with, restore, saved_spa, saved_text, sum,
}
import ../rules/fixtures {
  at, backup_without_closures, closed, earlier_backup, lunch, spa_with, stamped,
}

with test_tabs

test "a cleared board stays clear, until its backup is restored" {
  tab = open_with([at(10_00, :mud, :heviz)])
  backup = back_up(tab)
  for target in ["More", "Clear the board"] { tab.click(target) }
  expect tab.is_visible("This removes 2 guests and their bookings.")
  tab.click("Clear")
  expect tab.downloads()[0].name == "spa-2027-03-01.json"
  tab.reload()
  expect tab.is_visible("The baths are quiet")

  restore(tab, backup)
  expect guest_day(tab) == ["Mud pack 10:00"]
}

test "a backup that breaks a rule is refused, and a good one asks before it replaces the board" {
  tab = open_with([at(10_00, :mud, :heviz)])
  saved = saved_text(tab)
  restore(tab, saved.replace("heviz", "sisi"))
  expect tab.is_visible("That file isn't a backup, or it breaks a house rule.")
  choose_backup(tab, saved.replace("600", "660"))
  (answer, expected) = each(("Replace", "Mud pack 11:00"), ("Cancel", "Mud pack 10:00"))
  tab.click(answer)
  expect guest_day(tab) == [expected]
}

test "an earlier backup with only its massage stamped is restored as it was" {
  tab = open_with([])
  backup = earlier_backup([
    at(8_00, :thermal, :sisi),
    at(9_00, :carbonic, :gellert),
    stamped(at(10_00, :massage, :ilona)),
  ])
  restore(tab, backup)
  tab.click("Replace")
  tab.reload()
  expect sum(tab) == "1 2 7 10" and saved_text(tab) == backup
}

test "a board that has only closures isn't cleared without a question" {
  var spa = Spa()
  spa.set_closure(none, lunch)
  tab = open_spa(spa)
  for target in ["More", "Clear the board"] { tab.click(target) }
  expect tab.is_visible("This removes 0 guests and their bookings, and 1 closure.")
  tab.click("Clear")
  expect saved_spa(tab) == Spa()
}

test "a backup has the closures, and can't be restored if one overlaps a cleaning" {
  var spa = spa_with(:classic, 5, [at(9_00, :mud, :heviz)])
  spa.set_closure(none, closed(:heviz, 10_00, 12_00))
  tab = open_spa(spa)
  backup = back_up(tab)
  for target in ["More", "Clear the board", "Clear"] { tab.click(target) }
  restore(tab, backup.replace(`"from":600`, `"from":585`))
  expect tab.is_visible("That file isn't a backup, or it breaks a house rule.")
  choose_backup(tab, backup)
  expect saved_spa(tab) == spa and tab.texts(css(".barred")) == ["Repairs"]
}

test "a backup from before closures and absences is restored with none" {
  var spa = spa_with(:grand, 10)
  spa.set_closure(none, lunch)
  tab = open_spa(spa)
  restore(tab, backup_without_closures)
  tab.click("Replace")
  expect guest_day(tab) == ["Mud pack 09:00"] and tab.count(css(".barred, .absence-line")) == 0
}
