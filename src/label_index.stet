// Looks numbered things up by their labels.
import ./label { Label }

pub type LabelIndex {
  by_key: Map<Text, List<Size>> = Map(),
  by_part: Map<Text, List<Size>> = Map(),
}

pub fn LabelIndex.new() -> LabelIndex { LabelIndex {} }

pub fn LabelIndex.add(edit self, label: Label, id: Size) {
  @by_key.get_or_insert(label.key(), []).push(id)
  for part in label.part_keys() { @by_part.get_or_insert(part, []).push(id) }
}

pub fn LabelIndex.exact(self, label: Label) -> List<Size> { @by_key.get(label.key()) else [] }

pub fn LabelIndex.count(self, label: Label) -> Size { @by_key.get(label.key())?.size else 0 }

// Those of which `label` is a short form, as "Cy" is of "Cy / CTO", or the other way around.
pub fn LabelIndex.abbreviated(self, label: Label) -> List<Size> {
  longer = @by_part.get(label.key()) else []
  longer + label.part_keys().flat_map(part => @by_key.get(part) else [])
}

pub fn LabelIndex.alike(self, label: Label) -> List<Size> { @exact(label) + @abbreviated(label) }

// Each group that shares one label.
pub fn LabelIndex.duplicates(self) -> List<List<Size>> {
  @by_key.values().filter(ids => ids.size > 1)
}
