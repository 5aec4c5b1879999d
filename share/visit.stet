// Which stop is meant. The boat may call at a village once each way, and a pledge or a receipt
// belongs to just one of those visits, wherever that comes on the route.
import fields

// A pledge is saved under its way's name, so renaming a case takes a new version of those keys.
pub table Way | label: Str {
  up          | "going up"
  down        | "coming down"
}

pub Way is fields.Fields

pub data Visit { village_id: Text, way: Way }

// This gives "Alto (going up)", or just "Alto" if there's no direction to tell.
pub fn with_way(words: Str, way: Way?) -> Text {
  if way is some(shown) { "{words} ({shown.label})" } else { words }
}
