import test_tabs { BrowserTab, css, open_tab }
import ../steps { go_to, open_drawn_trio, open_with, read_slip }

with test_tabs

fn open_copy(tab: BrowserTab, contents: [u8]) {
  tab.click("More")
  tab.click("Backups")
  tab.add_file("copy.json", "application/json", contents)
  tab.type(css("input[type=file]"), "copy.json")
}

test "a saved copy brings the draw to another device, once she agrees to replace what's there" {
  tab = open_drawn_trio()
  tab.click("More")
  tab.click("Backups")
  tab.click("Save a copy")

  phone = open_tab("/", browser: "phone")
  phone.click("Try a sample family")
  open_copy(phone, tab.downloads()[0].body)
  expect phone.has_text(css("dialog.confirm"), "and has 3 people.")
  phone.click("Replace it")
  go_to(phone, "Draw")
  expect read_slip(phone, "Ben") == "Cleo"
}

test "a file that isn't a backup changes nothing" {
  tab = open_with("Ada")
  open_copy(tab, each("", `{}`, `{"plan":{"year":2027,"years_back":99}}`).bytes)
  expect tab.has_text(css("dialog .alert"), "isn’t a backup")
  tab.click("Close")
  expect tab.texts(css(".person")) == ["Ada"]
}

test "the page says so if what it saved can't be read" {
  tab = open_with("Ada")
  tab.store(:local, "exchange", "damaged")
  tab.reload()
  expect tab.has_text(css(".alert"), "couldn’t be read")
}
