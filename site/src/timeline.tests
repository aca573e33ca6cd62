import test_tabs { css }
import ./helpers { columns_of, open_wide, select, towns_that_are }

with test_tabs

test "bars and hatching are drawn on their days" {
  tab = open_wide()
  expect tab.texts(css("#weeks")) == ["27 Feb – 26 Mar"]
  expect columns_of(tab, "#bar-102") == (1, 3)
  expect columns_of(tab, "#bar-106") == (7, 10)
  expect columns_of(tab, ".blocked") == (7, 9)
  tab.click("Next day")
  expect columns_of(tab, "#bar-102") == (1, 28)
  expect columns_of(tab, ".blocked") == (3, 28)
}

test "each day has its figures, and shows itself on the diagram" {
  tab = open_wide()
  expect tab.is_visible("Tue 2 Mar: 0 cut off, 0 on one path")
  expect tab.is_visible("Sun 7 Mar: 3,490 cut off, 0 on one path")
  expect columns_of(tab, ".column:has(.cut:not([style*=' 0%']))") == (7, 9)
  expect tab.is_disabled("Sun 28 Feb")
  tab.click("Wed 3 Mar: 0 cut off, 1,240 on one path")
  expect towns_that_are(tab, "one_path") == ["Alder"]
}

test "the chart goes a week at a time, and comes back for a job that's selected" {
  tab = open_wide()
  for _ in 0..3 { tab.click("Later week") }
  expect tab.texts(css("#weeks")) == ["20 Mar – 16 Apr"]
  expect tab.is_visible("No work is planned in these weeks.")
  select(tab, 104)
  expect tab.texts(css("#weeks")) == ["27 Feb – 26 Mar"]
}

test "a column's height follows its customers, and weekends are shaded" {
  tab = open_wide()
  expect tab.texts(css(".weekend b")) == ["27", "28", "6", "7", "13", "14", "20", "21"]
  thin = tab.bounding_boxes(css(".risk .thin")).map(box => box.height)

  // 1,240 customers are on one path on March 1, 3 and 4, and 3,490 on March 8.
  expect columns_of(tab, ".column:has(.thin:not([style*=' 0%']))") == (3, 10)
  drawn = thin.filter(height => height > 0.0)
  expect drawn.map(height => (height / drawn[0] * 10.0).round()) == [10.0, 10.0, 10.0, 28.0]
}
