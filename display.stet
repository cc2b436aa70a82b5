// The rows that are on screen, and the ordering that they follow.

pub type Row<K: Key + Copy + Owned, V: Equal + Copy + Owned> {
  pub readonly key: K,
  pub readonly content: V,
}

// The row at this position of an ordering has the same key as an earlier one.
pub data DuplicateKey { position: Size }

DuplicateKey is Shown {
  fn text(self) -> Text {
    "row {@position} of the ordering has the same key as an earlier row"
  }
}

pub type Display<K: Key + Copy + Owned, V: Equal + Copy + Owned> {
  pub readonly rows: List<Row<K, V>>,
  // Nothing is ever removed from this Map, so its entries stay in the caller's order.
  pub readonly latest: Map<K, V>,
}

pub fn Display.new() -> Display<K, V> { Display { rows: [], latest: Map() } }

pub fn Display.update(edit self, ordering: [(K, V)]) fails DuplicateKey {
  @latest = by_key(ordering)
  @rows = @latest.map((key, content) => Row { key, content })
}

// A repeated key is refused, since a click on it couldn't say which of the rows was meant.
fn by_key<K: Key + Copy + Owned, V: Equal + Copy + Owned>(ordering: [(K, V)]) -> Map<K, V>
    fails DuplicateKey {
  var contents = Map<K, V>()
  contents.reserve(ordering.size)
  for position, (key, content) in ordering {
    if contents.put(key, content) is not none { fail DuplicateKey { position } }
  }

  contents
}
