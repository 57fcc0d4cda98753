// Tells the code that listens to the whole window which dialog is open.
import browser

pub type OpenDialog = casebook | other

// This asks the browser, since no var of ours says that Stet's own question is up.
pub fn open_dialog() -> OpenDialog? {
  element = try document.query_selector("dialog[open]")
  if element.matches(".casebook") { :casebook } else { :other }
}
