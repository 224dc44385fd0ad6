import test_tabs { css, open_tab }
import ./helpers { open_with, outline, small_book }

with test_tabs

test "a first visit shows the sample" { expect open_tab("/").is_visible("Folake Adeyemi") }

test "the outline has everyone's place, volume, rate and earnings" {
  tab = open_with(small_book())
  expect outline(tab) == ["Pat", "-Sade", "--Ada", "-Sani", "--Bayo"]
  expect tab.texts(css("[data-person] .volume"))
    == ["₦3.3m", "₦2.7m", "₦1.2m", "₦600,000", "₦600,000"]
  expect tab.texts(css("[data-person] .rate")) == ["70%", "55%", "55%", "40%", "40%"]
  expect tab.texts(css("[data-person] .earned"))
    == ["₦315.00", "₦55.00", "₦660.00", "₦0.00", "₦160.00"]
}
