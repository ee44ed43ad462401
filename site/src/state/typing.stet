// A field is entered when it loses the focus. So whatever takes a field away without moving the
// focus has to call `finish` first, or what's typed there is lost.

pub fn finish() {
  if not Window.find("input:focus, textarea:focus", "id").is_empty() {
    Window.focus_match("[role=tabpanel]", 0)
  }
}

task finish_before_leaving {
  loop {
    await Window.wait_for(["beforeunload", "pagehide"])
    finish()
  }
}
