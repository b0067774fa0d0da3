// A recheck can't be dated later than today, however it gets its date.
import test_tabs { BrowserTab, css, wait }
import ./steps {
  date_field, download_copy, enter, go_to, january_8, last_passage, level_field, open_copy,
  open_finished_at, says_draft, store_key,
}

with Clock = january_8(), test_tabs

test "a recheck that's dated tomorrow doesn't answer a reading, and one that's dated today does" {
  tab = open_finished_at("Follow-up")
  enter(tab, date_field, "2027-01-09")
  if each(false, true) {
    tab.reload()
    go_to(tab, "Follow-up")
  }

  expect tab.is_visible("That date hasn’t come yet.")
  expect last_passage(tab)[2..] == ["Awaiting a recheck."] and says_draft(tab)
  enter(tab, date_field, "2027-01-08")
  expect last_passage(tab)[2..] == ["A recheck on January 8, 2027 read 0.3%, within the limit."]
  expect not says_draft(tab) and not tab.is_visible("That date hasn’t come yet.")
}

type Way = typed | in_a_copy | from_another_tab | in_an_old_save

fn give_recheck_date(tab: BrowserTab, way: Way, date: Str) {
  match way {
    :typed => enter(tab, date_field, date)
    :in_a_copy => open_copy(tab, download_copy(tab).replace("2026-12-11", date))
    :from_another_tab | :in_an_old_save => {
      saved = tab.stored(:local, store_key) else panic("the answer was saved")
      tab.store(:local, store_key, saved.replace("2026-12-11", date))
      if way == :in_an_old_save { tab.reload() }
    }
  }
}

test "however a recheck gets its date, it counts just if that has come by her own calendar" {
  (zone, today) = each(("Pacific/Pago_Pago", 7), ("Pacific/Kiritimati", 9))
  day = today + each(0, 1)
  tab = open_finished_at("Follow-up", zone)
  wait(90m)  // In Kiritimati, midnight passes with the editor open.
  give_recheck_date(tab, each(Way.all), "2027-01-{day.zero_pad(2)}")
  expect says_draft(tab) == (day > today)
  expect tab.has_text(css(".paper"), "January {day}, 2027") == (day <= today)
  go_to(tab, "Follow-up")
  expect tab.is_visible("That date hasn’t come yet.") == (day > today)
}

test "a refused date doesn't count when its day comes, until it's given again" {
  tab = open_finished_at("Follow-up")
  enter(tab, date_field, "2027-01-09")
  enter(tab, level_field, "0.4")
  wait(24h)
  tab.focus(date_field)
  expect says_draft(tab) and tab.value(date_field) == ""
  expect tab.is_visible("January 9, 2027 hadn’t come when it was given. Give the date again.")
  enter(tab, date_field, "2027-01-09")
  expect not says_draft(tab) and tab.count(css(".hint.danger")) == 0
}
