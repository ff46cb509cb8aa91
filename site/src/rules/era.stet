// Each fresh start begins an era, and all that's saved says which era it's from. Only the latest is
// loaded, so one write can forget everything, and nothing that's left or written late comes back.

// The first era is 0, and its keys are plain, as they were before there were eras.
fn prefix(era: Int) -> Text {
  if era == 0 { "" } else { "{era}#" }
}

pub fn key_in(era: Int, key: Str) -> Text { prefix(era) + key }

pub fn era_of(saved_key: Str) -> Int {
  (era, some(_)) = saved_key.cut('#') else return 0
  era.to_int() else 0
}

// One era's records, under their plain keys.
pub fn records_in(era: Int, saved: Map<Text, Text>) -> Map<Text, Text> {
  claim every key, text in result {
    saved.get(key_in(era, key)) == text and era_of(key_in(era, key)) == era
  }

  var records = Map<Text, Text>()
  for saved_key, text in saved {
    if era_of(saved_key) == era and saved_key.strip_prefix(prefix(era)) is some(key) {
      records[key] = text
    }
  }

  records
}

// A key is known to be from the era that saved it, and so from no later one.
pub proof fn keys_keep_their_era(era: Int, key: Str) {
  require not key.has('#')
  claim era_of(key_in(era, key)) == era
}

test "each era reads back all its own records, and no others" (records: List<(u8, i8, Text)>) {
  var saved = Map<Text, Text>(), eras = List.filled(12, Map<Text, Text>())
  for (era, x, text) in records {
    saved[key_in(era % 12, "{x},0")] = text
    eras[era % 12]["{x},0"] = text
  }

  for era, own in eras { expect records_in(era, saved) == own }
}

expect key_in(0, "ribbon:1") == "ribbon:1" and key_in(12, "-8,0") == "12#-8,0"
