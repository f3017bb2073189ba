import codec
import test_tabs { css, open_tab }
import ./playing { bar, go_to, knock }

const style_sheet: [u8] = embed "../style.css"

test "the eight answers on floor 9 each have their own letter and color" with test_tabs {
  tab = open_tab("/")
  go_to(tab, 9)
  knock(tab, [1, 9, 17, 25, 3, 11, 19])
  expect bar(tab) == "ADE.CDG.BAFEDA.ECBGFABEFDC.GBCFG"
  knock(tab, [27])
  expect tab.texts(css(".bead")).join("") == "ADEHCDGHBAFEDAHECBGFABEFDCHGBCFG"
  for voice, letter in ["A", "B", "C", "D", "E", "F", "G", "H"] {
    expect tab.texts(css(".bead.voice-{voice}")) == List<Text>.filled(4, letter)
    expect tab.texts(css(".filled.voice-{voice}")) == List<Text>.filled(4, letter)
  }
}

test "each voice has a color that's well apart from the others" {
  colors = List.filled_by(voice_count, color_of)
  for at, one in colors {
    for other in colors[..at] {
      expect [0, 1, 2].sum(part => (Int(one[part]) - Int(other[part])).abs()) >= 50
    }
  }
}

// Its red, green and blue. A test can't ask the browser for a shape's color.
fn color_of(voice: Size) -> List<u8> {
  after = style_sheet.cut_bytes(".voice-{voice} \{ --voice: #").1 else panic("it has no color")
  codec.from_hex(after[..6]) else panic("its color isn't in hex")
}
