// Which stop is meant. The boat may call at a village once each way, and a pledge or a receipt
// belongs to just one of those visits, wherever that comes on the route.

// A pledge is saved under its way's name, so renaming a case takes a new version of those keys.
pub table Way | label: Str {
  up          | "going up"
  down        | "coming down"
}

pub data Visit { village_id: Text, way: Way }
