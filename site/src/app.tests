import test_tabs { css, open_tab }

test "each wheel shows its count of teeth through the glass" with test_tabs {
  tab = open_tab("/")
  expect tab.texts(css(".wheel text"))[..4] == ["10", "14", "19", "23"]
}
