// Steps in a browser tab that the tests of several screens take.
import test_tabs { BrowserTab, css }
import server/scenarios { wait }

pub fn sign_in_by_form(tab: BrowserTab, name: Str, password: Str) {
  tab.type("Email", "{name}@example.com")
  tab.type("Password", password)
  tab.click("Sign in")
}

// Reads what the selector finds as the cells of a table that's so wide, as in "Audit | $85.50".
pub fn rows_of(tab: BrowserTab, selector: Str, width: Int) -> List<Text> {
  tab.texts(css(selector)).chunks(width).map(row => row.join(" | "))
}

// These are the ways to leave a form by accident, or to look something up.
pub type Detour = reload | link_and_back

pub fn make_detour(tab: BrowserTab, detour: Detour) {
  wait(2s)
  match detour {
    :reload => tab.reload()
    :link_and_back => {
      tab.click("Rates")
      tab.back()
    }
  }
}
