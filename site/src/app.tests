import test_tabs { open_tab }

test "the page opens" with test_tabs { expect open_tab("/").is_visible("Sunlight for the Desk") }
