// Opens the Queue on seven waiting seedlings, on two benches, with three places.
import json
import test_tabs { BrowserTab, open_tab }
import ../../rules/selection { Selection }
import ../../season { Season }
import ../../sheets/intake { assemble }
import ../../sheets/sheet { read_sheet }

pub const seven_sheet = """
  name,mother,father,bench,sweetness,firmness,yield
  A1,Aka,Beni,1,12.0,2.40,600
  A2,Aka,Beni,1,10.0,1.90,380
  A3,Aka,Beni,1,9.5,2.00,450
  A4,Aka,Beni,2,11.0,2.10,520
  C1,Cho,Dai,2,13.0,2.50,560
  C2,Cho,Dai,2,11.5,2.20,450
  C3,Cho,Dai,1,10.4,1.95,400
  Std,,,1,10,2,400
  Std,,,2,12,2.2,500
  """

pub fn seven_waiting(sheet: Str = seven_sheet) -> Selection {
  Selection(assemble([read_sheet(sheet)], "Std").trial, 3)
}

pub fn open_seven(sheet: Str = seven_sheet) -> BrowserTab {
  tab = open_tab("/")
  tab.store(:unsent, "season", json.encode(Season { selection: seven_waiting(sheet) }))
  tab.reload()
  tab
}

// Opens a waiting seedling's card, and presses one of its buttons.
pub fn on_card(tab: BrowserTab, name: Str, button: Str) {
  tab.click("{name}: Waiting")
  tab.click(button)
}
