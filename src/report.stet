// The table of which varieties share each change from a reference.
import ./changes { Change }
import ./panel { Panel, Pass, Variety }

// `varieties` are positions in the panel's list.
data Row { change: Change, varieties: List<Size> }

// The variety with that name, if there is one. By default it's the first with a commonest list.
pub fn find_reference(varieties: [Variety], name: Str?) -> read Variety? {
  if name is some(given) {
    wanted = panel.variety_name(given)
    return varieties.first_where(variety => variety.name == wanted)
  }

  var counts = Map<List<Pass>, Int>()
  for variety in varieties { counts.increment(variety.passes) }
  varieties.max_by(variety => counts[variety.passes])
}

pub fn write(described: Panel, reference: Variety) -> Text {
  var text = "reference\tposition\tafter\tkind\tfrom\tto\tcount\tvarieties\n"
  for row in find_rows(reference.passes, described.varieties) {
    change = row.change
    fields = [
      reference.name,
      "{change.position}",
      spell(described, reference.passes[..change.position].last_items(1)),
      change.kind.map(word => word.name).join("+"),
      spell(described, change.from),
      spell(described, change.to),
      "{row.varieties.size}",
      row.varieties.map(index => described.varieties[index].name[..]).join(":"),
    ]

    text.add("{fields.join("\t")}\n")
  }

  text
}

fn spell(described: Panel, passes: [Pass]) -> Text {
  if passes.is_empty() { "-" } else { described.spell(passes) }
}

fn find_rows(reference: [Pass], varieties: [Variety]) -> List<Row> {
  var by_list = Map<List<Pass>, List<Change>>(), sharers = Map<Change, List<Size>>()
  for index, variety in varieties {
    own = by_list.get_or_insert_by(variety.passes, () => changes.find(reference, variety.passes))
    for change in own { sharers.get_or_insert(change, []).push(index) }
  }

  rows = sharers.entry_list().map(entry => Row { change: entry.key, varieties: entry.value })
  rows.sorted_by(row => (row.change.position, row.change.from.size, row.varieties[0]))
}
