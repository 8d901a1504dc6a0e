import test_tabs { css, open_tab }

with test_tabs

test "the table is drawn" { expect open_tab("/").count(css(".diorama path")) > 100 }
