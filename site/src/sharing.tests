import test_tabs { BrowserTab, css, open_tab }
import ./playing {
  Refusing, bar, broom, draft_shown, go_to, guests_listed, heading, knock, play_figure,
  remove_guest, saved,
}

fn refuses_link(tab: BrowserTab) -> Bool { tab.is_visible("That link's figure can't be played.") }

test "a copied link brings the same guest, with what each browser has kept for it" with test_tabs {
  tab = open_tab("/?from=chat#top")
  expect not tab.is_visible("Copy link")
  play_figure(tab, 18, [1, 5, 9])
  knock(tab, [1])
  tab.click("Copy link")
  expect tab.is_visible("Link copied.") and tab.is_focused(css(".stage"))
  copied = tab.copied() else panic("nothing was copied")
  link = "/?bar=18&taps=1,5,9"
  expect copied.starts_with("http") and copied.ends_with(link) and not copied.contains("chat")

  friend = open_tab(link, browser: "friend")
  expect heading(friend) == "Femi Riff Guest" and bar(friend) == ".".repeat(18)
  friend.click("Studio")
  expect guests_listed(friend) == ["Femi Riff"] and draft_shown(friend) == "x..........."

  tab.visit(link)
  expect bar(tab) == "A...A...A........." and broom(tab) == "1"
  go_to(tab, 4)
  knock(tab, [13])
  tab.reload()
  expect heading(tab) == "Dolores Floor 4"
}

test "a link isn't a move, keeps the list's order, and doesn't act again" with test_tabs {
  tab = open_tab("/")
  play_figure(tab, 18, [1, 5, 9])
  play_figure(tab, 8, [1, 5])
  go_to(tab, 3)
  knock(tab, [1])
  tab.visit("/?bar=18&taps=1,5,9")
  expect heading(tab) == "Femi Riff Guest" and tab.address() == "/"
  tab.click("Studio")
  expect guests_listed(tab) == ["Yara Toe", "Femi Riff"] and draft_shown(tab) == "x...x..."
  remove_guest(tab, "Femi Riff")
  tab.reload()
  expect heading(tab) == "Mr. Finch Floor 3"
  tab.click("Studio")
  expect guests_listed(tab) == ["Yara Toe"]
}

test "a link that can't be played says so, and saves nothing" with test_tabs {
  query = each(
    "bar=12&taps=1,2,4",
    "bar=18&taps=1,2",
    "bar=6&taps=1",
    "bar=40&taps=1,2,3,4,5",
    "bar=12&taps=2,3",
    "bar=12&taps=1,3,3",
    "bar=12&taps=1,13",
    "bar=twelve&taps=1,2",
    "bar=12",
    "taps=1,2",
    "bar=&taps=",
    "bar",
    "bar=8&taps=1,%ff",
  )

  tab = open_tab("/?" + query)
  expect heading(tab) == "Little Pip Floor 1" and refuses_link(tab)
  tab.click("Studio")
  expect guests_listed(tab).is_empty() and tab.stored_keys(:local).is_empty()
}

test "other parts of an address are ignored" with test_tabs {
  link = each("/?from=chat&bar=8&taps=1,5", "/?taps=1%2C5&bar=8&bar=9#top")
  guest = open_tab(link)
  expect heading(guest) == "Yara Toe Guest" and not refuses_link(guest)
  plain = open_tab("/?from=chat", browser: "other")
  expect heading(plain) == "Little Pip Floor 1" and not refuses_link(plain)
}

test "a bad link opens the page as usual, and its line goes once play goes on" with test_tabs {
  tab = open_tab("/")
  go_to(tab, 3)
  knock(tab, [1])
  save = saved(tab)
  tab.visit("/?bar=12&taps=1,2,4")
  knock(tab, [1])
  expect bar(tab) == "A...AA......" and refuses_link(tab) and saved(tab) == save
  match each(0..4) {
    0 => knock(tab, [4])
    1 => go_to(tab, 2)
    2 => tab.click("Studio")
    else => tab.reload()
  }

  expect not refuses_link(tab)
}

test "a link opens its guest while storage is full" with test_tabs {
  tab = open_tab("/")
  tab.set_storage_full(true)
  tab.visit("/?bar=8&taps=1,5")
  knock(tab, [2])
  tab.click("Studio")
  expect guests_listed(tab) == ["Yara Toe"]
}

test "the link is shown if copying is refused" with test_tabs, Copier = Refusing {} {
  tab = open_tab("/?bar=8&taps=1,5")
  tab.click("Copy link")
  expect tab.value(css("dialog textarea")).ends_with("/?bar=8&taps=1,5")
  expect not tab.is_visible("Link copied.")
  tab.press("escape")
  expect tab.count(css("dialog")) == 0 and tab.is_focused(css(".stage"))
}
