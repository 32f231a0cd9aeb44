import test_tabs { css, open_tab }

test "the collie is drawn with a hole in each of its 24 plain beads" with test_tabs {
  expect open_tab("/").count(css("#toy .hole")) == 24
}
