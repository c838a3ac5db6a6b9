import test_tabs { css, open_tab }
import ../steps { open_entry }

with test_tabs

test "a merger's figures count children, and not families" {
  tab = open_tab("/")
  open_entry(tab, "Cedar & 1st + Cedar & 3rd")
  expect tab.texts(css(".figures dd")) == [
    "5 children", "by up to 0.10 mi", "0 children", "shorter for 12",
    "0 children", "no change", "0 children", "0 newly served · 3 still unserved",
  ]
  expect tab.texts(css(".entry[aria-current=true] .cost"))
    == ["7 families · 5 children walk farther"]
}

test "a transfer to a bus that arrives sooner means a longer wait at school" {
  tab = open_tab("/")
  open_entry(tab, "Hazel & 2nd")
  expect tab.texts(css(".figures dd"))[2..6]
    == ["14 children", "by up to 9 min · shorter for 17", "7 children", "by up to 9 min"]
}

test "the whole proposal strands five children and serves three more" {
  tab = open_tab("/")
  expect tab.texts(css(".figures dd"))[6..] == ["5 children", "3 newly served · 0 still unserved"]
}
