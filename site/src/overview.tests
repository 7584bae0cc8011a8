import test_tabs { css }
import ./browsing { open_at }

with test_tabs

// Three jobs have been in for 26 hours, one for 22 and one for 21. The binders have had 33 hours,
// of which Ivy was free for 1¼. Two spines and a lining have dried, in 2, 2 and 4 hours. The
// registers waited ¼ hour while Harbour Logs went into the lying press, and 2 hours after it dried.
// The logs waited ¼ hour while the dry thesis was taken out, 2 for a binder to glue them and 2 to
// come out. The Bible waited 4¾ hours for Ruth.
test "the shop's hours at 10:00 on the first Tuesday" {
  tab = open_at(3, 10)
  expect tab.texts(css(".head dd")) == ["31¾ h", "8 h", "81¼ h"]
  expect tab.texts(css(".part dd")) == ["8 h", "0 h", "2¼ h", "¼ h", "8¾ h", "70 h"]
  expect tab.texts(css(".total dd")) == ["121 h"]
  expect tab.texts(css(".finding strong")) == ["96%", "8 h", "11¼ h"]
}

test "no hours have been spent when the fortnight begins" {
  tab = open_at(2, 8)
  expect tab.texts(css(".account dd")) == List<Text>.filled(11, "0 h")
  expect tab.count(css(".shop-hours .split-bar span")) == 0
}
