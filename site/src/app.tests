import test_tabs { css, open_tab }

test "there's a swatch for every word" with test_tabs {
  expect open_tab("/").count(css("canvas")) == 42
}
