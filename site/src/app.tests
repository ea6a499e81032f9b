import test_tabs { css, open_tab }

with test_tabs

test "a hill's sign says what strength it needs" {
  tab = open_tab("/")
  expect tab.texts(css(".hill text")) == ["5+"]
}
