// Helpers that play the page as a person would, and read back what it shows.
import test_tabs { BrowserTab, css, open_blank_tab, open_tab, wait }
import ./sharing { Copier }

// A clipboard that won't copy.
pub data Refusing {}

pub Refusing is Copier {
  fn write(self, _text: Str) -> Copier.write { :refused }
}

// A phone has a touch screen, and says so to the page.
pub fn open_phone(width: Int, height: Int, address: Str = "/") -> BrowserTab {
  tab = open_blank_tab()
  tab.add_touch_screen()
  tab.resize(width, height)
  tab.visit(address)
  tab.set_frame_rate(4)
  tab
}

// A window of any size, with a mouse and no touch screen.
pub fn open_window(width: Int, height: Int) -> BrowserTab {
  tab = open_tab("/")
  tab.resize(width, height)
  tab.set_frame_rate(4)
  tab
}

// A new tab, in a browser that has this text saved.
pub fn open_on(save: Str) -> BrowserTab {
  tab = open_blank_tab()
  set_save(tab, save)
  tab.visit("/")
  tab
}

pub fn saved(tab: BrowserTab) -> Text? { tab.stored(:local, "progress") }

// The text of a damaged save, once the page has copied it to safety.
pub fn set_aside(tab: BrowserTab) -> Text? { tab.stored(:local, "progress.unread") }

// The page takes this for another tab's save, which it may miss.
pub fn set_save(tab: BrowserTab, save: Str?, is_heard: Bool = true) {
  tab.store(:local, "progress", save, is_heard: is_heard)
}

pub fn damage_save(tab: BrowserTab, damaged: fn(Str) -> Text) {
  set_save(tab, damaged(saved(tab) else panic("nothing was saved")))
}

// The picture and the slider ignore a press until then. See settling.stet.
pub fn wait_to_settle() { wait(500ms) }

// After a knock, the broom jumps and the new tiles bounce into place.
pub fn wait_for_animations() { wait(500ms) }

// This is long enough for the page to have moved, if it's going to.
pub fn wait_for_scroll() { wait(300ms) }

// The number of the beat that the broom is under.
pub fn broom(tab: BrowserTab) -> Text { tab.texts(css(".aim")).join("") }

// Walks the broom to a beat, which is counted from 1, with the arrow keys.
pub fn aim(tab: BrowserTab, beat: Int) {
  tab.press_in(css(".stage"), "home")
  for _ in 1..beat { tab.press("right") }
}

pub fn knock(tab: BrowserTab, beats: [Int]) {
  for beat in beats {
    aim(tab, beat)
    tab.press("enter")
  }
}

pub fn said(tab: BrowserTab) -> Text { tab.texts(css(".commentary p")).join("") }

// The bar as it's drawn: an answer's letter, a dot for an empty beat, or ? for a stranded one.
pub fn bar(tab: BrowserTab) -> Text {
  var drawn = ""
  for beat in 1..=tab.count(css(".tile")) {
    marks = tab.texts(css(".tile[data-beat='{beat}'] text:not(.count)"))
    drawn.add(marks.first() else ".")
  }

  drawn
}

// The beats for which something is drawn. The selector has # where the beat's number goes.
pub fn beats_with(tab: BrowserTab, selector: Str) -> List<Int> {
  var beats = List<Int>()
  for beat in 1..=max(tab.count(css(".tile")), tab.count(css(".bead, .guests .petal"))) {
    if tab.count(css(selector.replace("#", "[data-beat='{beat}']"))) > 0 { beats.push(beat) }
  }

  beats
}

pub fn go_to(tab: BrowserTab, floor: Int) { tab.click(css(".storey[data-floor='{floor}']")) }

pub fn label_of(tab: BrowserTab, floor: Int) -> Text? {
  tab.attribute(css(".storey[data-floor='{floor}']"), "aria-label")
}

pub fn heading(tab: BrowserTab) -> Text { tab.texts(css("main h2")).join("") }

pub fn follow_hints(tab: BrowserTab) {
  while not tab.is_disabled("Hint") {
    tab.click("Hint")
    tab.press("enter")
  }
}

pub fn tells_of_loss(tab: BrowserTab) -> Bool {
  tab.is_visible("Some saved progress couldn't be read.")
}

// The studio's draft, with an x for each tap.
pub fn draft_shown(tab: BrowserTab) -> Text {
  taps = tab.texts(css(".beats [aria-pressed=true]"))
  tab.texts(css(".beats button")).map(beat => if taps.has(beat) { "x" } else { "." }).join("")
}

pub fn verdict(tab: BrowserTab) -> Text { tab.texts(css(".verdict p")).join("") }

pub fn set_bar(tab: BrowserTab, beats: Int) { tab.type("Beats in the bar", "{beats}") }

pub fn switch_taps(tab: BrowserTab, beats: [Int]) {
  for beat in beats { tab.click("Beat {beat}") }
}

// Goes to the studio, and makes this the draft.
pub fn make_up(tab: BrowserTab, beats: Int, taps: [Int]) {
  tab.click("Studio")
  set_bar(tab, beats)
  for at, mark in draft_shown(tab).bytes {
    if (mark == 'x') != taps.has(at + 1) { switch_taps(tab, [at + 1]) }
  }
}

pub fn play_figure(tab: BrowserTab, beats: Int, taps: [Int]) {
  make_up(tab, beats, taps)
  tab.click("Play")
}

pub fn guests_listed(tab: BrowserTab) -> List<Text> { tab.texts(css(".guests strong")) }

pub fn visit_guest(tab: BrowserTab, name: Str) { tab.click(css(".guests .entry", showing: name)) }

pub fn remove_guest(tab: BrowserTab, name: Str, answer: Str = "Remove") {
  tab.click("Remove {name}")
  tab.click(css("dialog button", text: answer))
}
