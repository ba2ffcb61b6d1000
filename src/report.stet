// The table of which varieties share each change from a reference.
import ./changes { Change }
import ./panel { Panel, Pass, Variety }
import ./shortening { Kept }

// `varieties` are positions in the panel's list.
data Row { change: Change, varieties: List<Size> }

// The variety with that name, if there is one. By default it's the first with a commonest list.
pub fn find_reference(varieties: [Variety], name: Str?) -> read Variety? {
  // By default, no list is commoner than the reference's, and no earlier one is as common.
  claim if name is none and not varieties.is_empty() {
    any at in 0..varieties.size {
      result == varieties[at] and is_first_commonest(varieties, at)
    }
  }

  if name is some(given) { return panel.find_variety(varieties, given) }

  var counts = Map<List<Pass>, Int>()
  for at, variety in varieties {
    invariant every list: List<Pass> { (counts.get(list) else 0) == copies(varieties[..at], list) }

    counts.increment(variety.passes)
  }

  varieties.max_by(variety => counts[variety.passes])
}

spec fn copies(varieties: [Variety], list: [Pass]) -> Int {
  varieties.count(variety => variety.passes == list)
}

spec fn is_first_commonest(varieties: [Variety], at: Int) -> Bool {
  varieties.get(at) is some(chosen) and every index, other in varieties {
    lead = copies(varieties, chosen.passes) - copies(varieties, other.passes)
    if index < at { lead > 0 } else { lead >= 0 }
  }
}

pub fn write(described: Panel, reference: Variety, short: Kept? = none) -> Text {
  shown = shortening.shown_names(described.segment_names, short)
  var text = "reference\tposition\tafter\tkind\tfrom\tto\tcount\tvarieties\n"
  for row in find_rows(reference.passes, described.varieties) {
    change = row.change
    fields = [
      reference.name,
      "{change.position}",
      dash_if_empty(panel.spell(reference.passes[..change.position].last_items(1), shown)),
      change.kind.map(word => word.name).join("+"),
      dash_if_empty(panel.spell(change.from, shown)),
      dash_if_empty(panel.spell(change.to, shown)),
      "{row.varieties.size}",
      row.varieties.map(index => described.varieties[index].name[..]).join(":"),
    ]

    text.add("{fields.join("\t")}\n")
  }

  text
}

fn dash_if_empty(take field: Text) -> Text {
  if field.is_empty() { "-" } else { field }
}

fn find_rows(reference: [Pass], varieties: [Variety]) -> List<Row> {
  // Each change has one row, which names exactly the varieties that have it.
  claim result.all_distinct(row => row.change)
  claim every row in result {
    not row.varieties.is_empty() and every index in row.varieties {
      index < varieties.size and changes.find(reference, varieties[index].passes).has(row.change)
    }
  }

  claim every index, variety in varieties {
    every change in changes.find(reference, variety.passes) {
      any row in result { row.change == change and row.varieties.has(index) }
    }
  }

  // Varieties with the same list share all their rows.
  claim every row in result {
    every index in row.varieties {
      every other in 0..varieties.size {
        if varieties[other].passes == varieties[index].passes { row.varieties.has(other) }
      }
    }
  }

  var by_list = Map<List<Pass>, List<Change>>(), sharers = Map<Change, List<Size>>()
  for index, variety in varieties {
    invariant every list, found in by_list { found == changes.find(reference, list) }
    invariant every change, indexes in sharers {
      not indexes.is_empty() and every done in indexes {
        done < index and changes.find(reference, varieties[done].passes).has(change)
      }
    }

    invariant every done in 0..index {
      every change in changes.find(reference, varieties[done].passes) {
        sharers.get(change) is some(indexes) and indexes.has(done)
      }
    }

    own = by_list.get_or_insert_by(variety.passes, () => changes.find(reference, variety.passes))
    add_sharer(edit sharers, own, index)
  }

  rows = sharers.entry_list().map(entry => Row { change: entry.key, varieties: entry.value })
  rows.sorted_by(row => (row.change.position, row.change.from.size, row.varieties[0]))
}

fn add_sharer(edit sharers: Map<Change, List<Size>>, own: [Change], index: Size) {
  claim every change: Change {
    sharers.has(change) == ((old sharers).has(change) or own.has(change))
  }

  claim every change, indexes in sharers {
    every other: Size {
      indexes.has(other)
        == (other == index and own.has(change)
          or (old sharers).get(change) is some(before) and before.has(other))
    }
  }

  for at, change in own {
    invariant every each: Change {
      sharers.has(each) == ((old sharers).has(each) or own[..at].has(each))
    }

    invariant every each, indexes in sharers {
      every other: Size {
        indexes.has(other)
          == (other == index and own[..at].has(each)
            or (old sharers).get(each) is some(before) and before.has(other))
      }
    }

    sharers.get_or_insert(change, []).push(index)
  }
}
