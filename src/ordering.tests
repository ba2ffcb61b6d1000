// Takes a panel as far as its order, for the tests of order and columns.
import ./order
import ./panel { Panel, Segment }
import ./strands

pub fn order_of(described: Panel) -> List<Segment> {
  is_flipped = strands.flips(described.segment_names.size, described.varieties)
  order.find(strands.gather(described.varieties), is_flipped)
}
