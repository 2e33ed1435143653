import ../rules/sheet { Sheet }

pub view MadeUpNote(name: Str, ...p) {
  <p ...><b>"{name} is a made-up example, not an observation."</b></p>
}

// On screen, the note at the top of the page says so already.
pub view PrintedMadeUpNote(sheet: Sheet) {
  if sheet.is_example { <MadeUpNote name={sheet.profile.name} class="print-only"/> }
}
