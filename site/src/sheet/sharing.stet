// A sheet as the end of a link. Base 64 survives the mail programs that would mangle a formula.
import codec
import json { Json }
import ./sheet { Sheet }

data Shared { sheet: Sheet }
Shared is Json

// Numbers that are left over from an earlier formula aren't on the screen, so they aren't sent.
pub fn encode(sheet: Sheet) -> Text {
  entries = Map.of(sheet.names(), name => (name, sheet.entry(name)))
  codec.base64_url(json.encode(Shared {
    sheet: Sheet { ..sheet, entries, links: sheet.active_links() },
  }))
}

pub fn decode(code: Str) -> Sheet? {
  bytes = try codec.from_base64(code)
  json.try_decode<Shared>(try bytes.utf8())?.sheet
}
