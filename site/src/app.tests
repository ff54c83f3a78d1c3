import test_tabs { css, open_tab }

with test_tabs

test "a first visit has a sample week" {
  tab = open_tab("/")
  expect tab.texts(css("[data-place=heviz] .block strong")).has("Anna Tóth")
}
