import json
import test_tabs { BrowserTab, css, open_tab }
import ../rules/fixtures { pair, redesign, sample_size, small_show }
import ../rules/plan { Proposal }
import ../rules/show { Alteration }
import ./helpers {
  card, click_through, download, give, open_file, open_save, open_show, paste, save_to_file,
  say_that, start_show,
}

with test_tabs

test "a stylist starts her own show, pastes it in, and gets a first fitting" {
  tab = open_tab("/")
  tab.click("Start your own show")
  for (button, rows) in [
    ("Add the models", "Ana,180,84,62,91"),
    ("Add the looks", "Red gown,180,84,62,91"),
  ] {
    tab.click(button)
    tab.click("Paste from a spreadsheet")
    tab.type("Rows", rows)
    tab.click("Add rows")
    tab.click("Fitting room")
  }

  expect card(tab) == ["Ana tries look 1"]
}

test "a show is only replaced if she agrees, and comes back from its file" {
  tab = open_show(small_show(2, 2))
  say_that(tab, "Fits")
  text = save_to_file(tab)
  click_through(tab, ["Start an empty show", "Cancel"])
  expect tab.texts(css(".wearer")) == ["M0", "M1?"]
  click_through(tab, ["Start an empty show", "Replace"])
  expect tab.is_visible("Add the models")
  open_file(tab, text)
  expect tab.texts(css(".wearer")) == ["M0", "M1?"]
}

test "a file that isn't a sound show changes nothing" {
  twins = json.encode(Saved { show: small_show(1, 2), proposals: [] }).replace(`"id":1`, `"id":0`)
  tab = open_show(small_show(2, 2))
  open_file(tab, each("Hello", twins))
  expect tab.is_visible("That file isn't a show that was saved here.")
  expect tab.texts(css(".wearer")) == ["M0?", "M1?"]
}

test "a file's plan is held to the rules" {
  var show = small_show(3, 2)
  show.record(pair(2, 1), :no)
  proposals = [pair(0, 0), pair(1, 0), pair(2, 1)].map(pairing => Proposal { pairing })
  tab = open_show(small_show(0, 0))
  open_file(tab, json.encode(Saved { show, proposals }))
  expect tab.texts(css(".wearer")) == ["M0?", "M1?", "Nobody"]
}

test "a file may only reserve a look for one of its own models" {
  set_time_limit(120s)
  tab = start_show(["Ann", "Bea"], ["Red gown"])
  stored = tab.stored(:unsent, "evening")
  text = save_to_file(tab)
  tab.click("Close")
  reserving = `"name":"Red gown","reserved_for":ID`
  stranger = each("4", "3", "0")
  open_file(tab, text.replace(`"name":"Red gown"`, reserving.replace("ID", stranger)))
  expect tab.is_visible("That file isn't a show that was saved here.")
  expect tab.stored(:unsent, "evening") == stored

  tab.click("Close")
  open_file(tab, text.replace(`"name":"Red gown"`, reserving.replace("ID", "2")))
  tab.click("Replace")
  tab.click(css(".lineup .figure"))
  expect tab.value("Reserved for") == "2"
  expect card(tab) == ["Bea tries look 1"]
}

test "a show that an older page stored with a stranger's reservation opens without it" {
  var show = small_show(2, 2)
  show.reserve(show.looks[0].id, show.models[1].id)
  text = json.encode(Saved { show, proposals: [] })
  tab = open_save(text.replace(`"name":"L1"`, `"name":"L1","reserved_for":3`))
  paste(tab, "Models", ["Cleo"])
  saved = Saved.read(tab.stored(:unsent, "evening") else "") else panic("it can't be read")
  expect saved.show.looks == show.looks
}

// The page wrote this when a model was either here or away.
const with_ann_away = [
  `{"show":{"title":"Tomorrow's show","limits":{"pace":20,"walk":50,"change":180,`,
  `"sewing_minutes":300,"tailors":2,"fittings":60},"models":[{"id":1,"name":"Ann","body":`,
  `{"height":178,"bust":83,"waist":61,"hips":90},"is_away":true},{"id":2,"name":"Bea","body":`,
  `{"height":180,"bust":85,"waist":63,"hips":92},"is_away":false}],"looks":[{"id":3,`,
  `"name":"Red gown","cut_for":{"height":178,"bust":83,"waist":61,"hips":90},"shape":"gown",`,
  `"color":"red","extra_seconds":0}],"verdicts":[],"former_models":[],"former_looks":[],`,
  `"last_id":3},"proposals":[{"pairing":{"look":3,"model":1}}],"is_sample":false,"opening":1}`,
].join("")

test "a model who was away in an older save or file is expected" {
  tab = open_save(with_ann_away, is_file: each(false, true))
  expect tab.texts(css(".wearer")) == ["Ann?"]
  tab.click("Models")
  expect tab.texts(css("tbody [aria-pressed=true]")) == ["Expected", "Here"]
  expect tab.texts(css("tbody td:nth-child(7)")) == ["", ""]
}

test "a file that pencils a look in for a model who has gone home opens without that pencil" {
  var show = small_show(2, 2)
  show.set_whereabouts(show.models[0].id, :gone_home)
  proposals = [pair(0, 0), pair(1, 1)].map(pairing => Proposal { pairing })
  tab = open_tab("/")
  open_file(tab, json.encode(Saved { show, proposals }))
  expect tab.texts(css(".wearer")) == ["Nobody", "M1?"]
}

// Ids are only unique within a show, so the form's id may now be someone else's.
test "a form that's open when another tab opens a file doesn't rename that show's model or look" {
  (screen, button, name) = each(("Models", "Edit M0", "Zoe"), ("Running order", "Edit L0", "Cape"))
  var other = small_show(1, 1)
  other.update_model(other.models[0].id, "Zoe", sample_size, none)
  redesign(edit other, 0, it => it.name = "Cape")
  other.record(pair(0, 0), :fits)

  first = open_show(small_show(1, 1))
  click_through(first, [screen, button])
  second = open_tab("/")
  open_file(second, json.encode(Saved { show: other, proposals: [] }))
  second.click("Replace")
  expect first.value("Name") == name
}

test "a saved show that can't be read is offered beside the warning, and later under File" {
  set_time_limit(120s)
  tab = open_show(small_show(2, 2))
  whole = tab.stored(:unsent, "evening") else panic("it was saved")
  cut = whole[..whole.size - 20]
  tab.store(:unsent, "evening", cut)
  tab.reload()
  expect download(tab, css(".alert button", text: "Download the unreadable show")) == cut
  say_that(tab, "Fits")
  tab.reload()
  expect offered_under_file(tab) == [cut]
}

test "every text that couldn't be read stays on offer, exactly as it was stored" {
  set_time_limit(240s)
  whole = json.encode(Saved { show: small_show(1, 2), proposals: [] })
  damaged: List<Text> = [
    whole[1..],
    whole.replace(`"id":1`, `"id":0`),
    "\u{feff} Aubépine, 秋冬 \r\n\t",
    "[]",
  ]

  (tab, other) = (open_tab("/"), open_tab("/"))
  for index, text in damaged {
    // It's found on a reload, or while the page is open, and either tab may save over it.
    other.store(:unsent, "evening", text)
    if index % 2 == 0 { tab.reload() }
    expect download(tab, css(".alert button")) == text
    expect offered_under_file(tab) == damaged[..=index]
    say_that(if index < 2 { tab } else { other }, "Fits")
    expect tab.count(css(".alert button")) == 0 and offered_under_file(tab) == damaged[..=index]
  }
}

fn offered_under_file(tab: BrowserTab) -> List<Text> {
  tab.click("File")
  labels = tab.texts(css("dialog button", showing: "unreadable"))
  texts = labels.map(label => download(tab, css("dialog button", text: label)))
  tab.click("Close")
  texts
}

test "a file that has been edited is reshuffled, so that its lineup agrees with the card" {
  set_time_limit(120s)
  tab = start_show(["Ann", "Bea"], ["Red gown"])
  expect tab.texts(css(".wearer")) == ["Ann?"]
  text = save_to_file(tab)
  tab.click("Close")
  (was, now) = each(
    (`"name":"Red gown"`, `"name":"Red gown","reserved_for":2`),
    (`90},"whereabouts":"here"`, `90},"whereabouts":"gone_home"`),
  )
  open_file(tab, text.replace(was, now))
  tab.click("Replace")
  expect card(tab) == ["Bea tries look 1"]
  expect tab.texts(css(".wearer")) == ["Bea?"] and tab.count(css(".call-back")) == 0
}

test "the sample, saved and opened untouched, has the same cast and the same pencils" {
  set_time_limit(120s)
  tab = open_tab("/")
  before = tab.texts(css(".wearer"))
  text = save_to_file(tab)
  tab.click("Start an empty show")
  open_file(tab, text)
  expect tab.texts(css(".wearer")) == before
}

test "a show that an older page stored with a wearer who's no longer allowed is reshuffled" {
  var show = small_show(1, 2)
  show.reserve(show.looks[0].id, show.models[1].id)
  tab = open_save(json.encode(Saved { show, proposals: [Proposal { pairing: pair(0, 0) }] }))
  expect tab.texts(css(".wearer")) == ["M1?"]
}

test "a file has the checksum that earlier pages gave it, so theirs still count as untouched" {
  tab = start_show(["Ann", "Bea"], ["Red gown"])
  give(tab, :alter(Alteration { work: "", minutes: 30 }))
  expect Saved.read(save_to_file(tab))?.checksum == 721774081
}
