import test_tabs { css, open_tab }

with test_tabs

test "the page opens with twenty kilometers of sample road" {
  tab = open_tab("/")
  expect tab.texts(css("#road-name, #length")) == ["Sample road, Alderby to Tarn Head", "20,000 m"]
}
