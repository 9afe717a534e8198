// What the screens' tests share: each screen's address, ways to open it, and the moment's fields.
import test_tabs { BrowserTab, css }
import time { Date }
import server/scenarios { TestClient }
import ../club { today }

pub const text_field = "What happened?"
pub const edited_text_field = "Corrected text"
pub const time_field = "Time of the moment"
pub const box = "Only for the tagged children's families"

pub fn board_address(date: Date = today) -> Text { "/days/{date}" }
pub fn review_address() -> Text { "/days/{today}/review" }
pub fn group_address(group_id: Str, date: Date = today) -> Text { "/days/{date}/groups/{group_id}" }
pub fn diary_address(child_id: Str) -> Text { "/diaries/{child_id}/{today}" }

pub fn open_review(reader: TestClient) -> BrowserTab { reader.open_tab(review_address()) }

pub fn open_group(reader: TestClient, group_id: Str, date: Date = today) -> BrowserTab {
  reader.open_tab(group_address(group_id, date))
}

pub fn open_diary(reader: TestClient, child_id: Str) -> BrowserTab {
  reader.open_tab(diary_address(child_id))
}

// For each chapter, a line with its times and who tells it, and then a line for each moment.
pub fn diary_lines(reader: TestClient, child_id: Str) -> List<Text> {
  open_diary(reader, child_id).texts(css(".chapter hgroup p, .chapter li"))
}
