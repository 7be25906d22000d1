// A long list shows just its first rows, until the reader asks for them all.

pub helper first_rows(count: Int, shown_at_first: Int) {
  var shows_all = false
  pub live shown = if @shows_all { count } else { min(count, shown_at_first) }
  pub live has_more = @shown < count

  pub fn show_all() { @shows_all = true }
}

// Draws nothing once every row is shown. `children` are its label.
pub view ShowAllButton(rows: first_rows, children: view(), ...button) {
  if rows.has_more { <button on.click={rows.show_all()} ...>children()</button> }
}
