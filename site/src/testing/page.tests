// Opens the game, works its controls, and reads its words, its saves and its layout.
import json
import test_tabs { BrowserTab, css, open_blank_tab, wait }
import ../rules/basket { Spot }
import ../rules/furnishing { Furnishing }
import ../rules/shove { Shove }
import ../rules/vector { Vector }
import ./canvas { click_in_room }
import ./rooms { corridor, design_in, gift }

// Opening the game

pub fn open_game(address: Str = "/") -> BrowserTab {
  tab = open_blank_tab()
  tab.set_frame_rate(5)
  tab.visit(address)
  tab
}

pub fn open_on_touch_screen(width: Int, height: Int) -> BrowserTab {
  tab = open_blank_tab()
  tab.add_touch_screen()
  tab.resize(width, height)
  tab.set_frame_rate(5)
  tab.visit("/")
  tab
}

// A game whose canvas has enough pixels to read from.
pub fn open_sharp_game(address: Str = "/") -> BrowserTab {
  tab = open_game(address: address)
  tab.resize(1280, 800, pixel_ratio: 2.0)
  tab
}

pub fn open_room(name: Str) -> BrowserTab {
  tab = open_game()
  choose_room(tab, name)
  tab
}

pub fn open_gift() -> BrowserTab { open_game(address: "/?room={gift}") }

// The playroom as a new player gets it.
pub fn open_first_playroom() -> BrowserTab {
  tab = open_game()
  tab.click("Playroom")
  tab
}

// A playroom that was saved as this text.
pub fn open_playroom(text: Str = corridor) -> BrowserTab {
  tab = open_game()
  store_playroom(tab, text)
  tab.click("Playroom")
  tab
}

// Playing

pub fn choose_room(tab: BrowserTab, name: Str) {
  tab.click("Rooms")
  tab.click(css("dialog button", showing: name))
}

pub fn set_aim(tab: BrowserTab, aim: Shove) {
  tab.type("Direction", "{aim.bearing}")
  tab.type("Strength", "{aim.strength}")
}

pub fn play(tab: BrowserTab, aim: Shove) {
  set_aim(tab, aim)
  tab.click("Shove")
  wait(6s)
}

pub fn take_hints(tab: BrowserTab, count: Int) {
  for _ in 0..count { tab.click("Hint") }
}

pub fn play_the_hint(tab: BrowserTab) {
  take_hints(tab, 3)
  tab.click("Shove")
  wait(6s)
}

pub fn send_back(tab: BrowserTab, name: Str) {
  tab.click("Select the {name}")
  tab.click("Put back")
}

// Pins a piece that's out, or unpins it.
pub fn press_pin_for(tab: BrowserTab, name: Str) {
  tab.click("Select the {name}")
  tab.click("Pin")
}

pub fn mark_at(tab: BrowserTab, x: F64, y: F64) {
  click_in_room(tab, x, y)
  tab.click("Mark for the basket")
}

// What the page says

// The words above the controls, which are a prompt, a forecast, "Sliding…" or a verdict.
pub fn status(tab: BrowserTab) -> Text { tab.texts(css(".outcome p")).join("") }
pub fn is_sliding(tab: BrowserTab) -> Bool { status(tab) == "Sliding…" }

pub fn headline(tab: BrowserTab) -> Text { tab.texts(css(".outcome strong")).join("") }
pub fn room_title(tab: BrowserTab) -> Text { tab.texts(css(".brief h2")).join("") }
pub fn shown_charge(tab: BrowserTab) -> Text { tab.texts(css("#charge")).join("") }
pub fn shown_aim(tab: BrowserTab) -> List<Text> { tab.texts(css(".dial b")) }
pub fn tally(tab: BrowserTab) -> Text { tab.texts(css(".tally")).join("") }
pub fn selection(tab: BrowserTab) -> Text { tab.texts(css("#selected, #count")).join(" ") }
pub fn note(tab: BrowserTab) -> Text { tab.texts(css("#basket-note")).join("") }
pub fn in_basket(tab: BrowserTab) -> Int { tab.count(css(".wicker button:not(.out)")) }

// Whether each of the basket's places shows a pin.
pub fn pins_in_basket(tab: BrowserTab) -> List<Bool> {
  List.filled_by(tab.count(css(".wicker button")), i => {
    tab.count(css(".wicker button:nth-child({i + 1}) .pin svg")) == 1
  })
}

// What the browser keeps

// Stores a delivery for each of these rooms, as the game has always written them.
pub fn store_deliveries(tab: BrowserTab, rooms: [Str]) {
  awards = rooms.map(name => `{"level":"` + name + `","star":"delivery"}`).join(",")
  tab.store(:local, "progress", `{"awards":[` + awards + `],"last_level":"landing"}`)
  tab.reload()
}

pub fn store_playroom(tab: BrowserTab, text: Str) { tab.store(:local, "playroom", "\"{text}\"") }

// Where the pieces lie in the cottage room that was changed last, as the browser has saved them.
pub fn saved_spots(tab: BrowserTab) -> List<Spot?> {
  furnishing = json.decode<Furnishing>(tab.stored(:local, "baskets") else panic("nothing saved"))
  furnishing.rooms.last()?.spots else []
}

pub fn saved_playroom(tab: BrowserTab) -> Text {
  json.decode<Text>(tab.stored(:local, "playroom") else panic("nothing saved"))
}

// Where the minus balloon is in the saved playroom.
pub fn saved_balloon(tab: BrowserTab) -> Vector {
  things = design_in(saved_playroom(tab)).layout.things
  things.first_where(it => it.kind == :minus)?.at else panic("no balloon")
}

// The layout

pub fn is_in_view(tab: BrowserTab, part: Str, width: Int, height: Int) -> Bool {
  box = tab.bounding_box(css(part))
  box.x >= 0.0
    and box.y >= 0.0
    and box.x + box.width <= F64(width)
    and box.y + box.height <= F64(height)
}

pub fn lies_inside(tab: BrowserTab, inner: Str, outer: Str) -> Bool {
  (part, box) = (tab.bounding_box(css(inner)), tab.bounding_box(css(outer)))
  box.x <= part.x
    and box.y <= part.y
    and part.x + part.width <= box.x + box.width
    and part.y + part.height <= box.y + box.height
}
