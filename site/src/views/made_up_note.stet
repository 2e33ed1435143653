import ../rules/sheet { Sheet }
import ../words/caveats

pub view MadeUpNote(name: Str, ...p) {<p ...><b>{caveats.made_up(name)}</b></p>}

// On screen, the note at the top of the page says so already.
pub view PrintedMadeUpNote(sheet: Sheet) {
  if sheet.is_example { <MadeUpNote name={sheet.profile.name} class="print-only"/> }
}
