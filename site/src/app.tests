import test_tabs { css, open_tab, role }

test "the first wall has an empty frame, and two pictures with their shapes" with test_tabs {
  tab = open_tab("/")
  expect tab.is_visible(role(:img, "A frame of 5:3"))
  expect tab.texts(css(".piece")) == ["1:1", "2:3"]
}
