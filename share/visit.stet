// Which stop is meant. The boat may call at a village once each way, and a pledge or a receipt
// belongs to just one of those visits, wherever that comes on the route.
import fields

// A pledge is saved under its way's name, so renaming a case takes a new version of those keys.
pub table Way | label: Str {
  up          | "going up"
  down        | "coming down"
}

pub Way is fields.Fields

pub data Visit { village_id: Text, way: Way }

// Returns a stop's way if it needs saying, which it doesn't on a round that only stops going up.
// `comes_back` is whether the route has a stop coming down. A refusal may name one that it lacks.
pub fn shown_way(way: Way, comes_back: Bool) -> Way? {
  if comes_back or way is :down { way } else { none }
}

// Likewise for the stretch home, which ends at no stop.
pub fn shown_way_home(comes_back: Bool) -> Way? {
  if comes_back { Way.down } else { none }
}

// This gives "Alto (going up)", or just "Alto" if there's no direction to tell.
pub fn with_way(words: Str, way: Way?) -> Text {
  if way is some(shown) { "{words} ({shown.label})" } else { words }
}
