// What the page tests share.
import test_tabs { BrowserTab, css }

// A table's heading and rows, each as one line.
pub fn rows(tab: BrowserTab, table: Str, width: Size) -> List<Text> {
  cells = tab.texts(css("{table} th, {table} td"))
  List.filled_by(cells.size / width, row => cells[row * width..(row + 1) * width].join(" | "))
}
