// Opens the page on a show of the test's own.
import json
import test_tabs { BrowserTab, open_tab, wait }
import ../evening { Saved }
import ../rules/fixtures { planned }
import ../rules/show { Show }

pub fn open_show(show: Show) -> BrowserTab {
  tab = open_tab("/")
  tab.store(:unsent, "evening", json.encode(Saved.of(planned(show))))
  tab.reload()
  tab
}

// Gives a verdict, and waits for the next model to dress.
pub fn say_that(tab: BrowserTab, answer: Str) {
  tab.click(answer)
  wait(1s)
}

pub fn fill_in(tab: BrowserTab, name: Str, sizes: [Int]) {
  tab.type("Name", name)
  for index, field in ["Height", "Bust", "Waist", "Hips"] {
    tab.type("{field}, cm", "{sizes[index]}")
  }
}
