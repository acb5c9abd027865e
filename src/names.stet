// Looks numbered things up by their labels.
import ./label { Label }

pub type Names { by_key: Map<Text, List<Size>> = Map(), by_part: Map<Text, List<Size>> = Map() }

pub fn Names.new() -> Names { Names {} }

pub fn Names.add(edit self, name: Label, id: Size) {
  @by_key.get_or_insert(name.key(), []).push(id)
  for part in name.parts() { @by_part.get_or_insert(part, []).push(id) }
}

pub fn Names.exact(self, name: Label) -> List<Size> { @by_key.get(name.key()) else [] }

pub fn Names.count(self, name: Label) -> Size { @by_key.get(name.key())?.size else 0 }

// Those of which `name` is a short form, as "Cy" is of "Cy / CTO", or the other way around.
pub fn Names.abbreviated(self, name: Label) -> List<Size> {
  longer = @by_part.get(name.key()) else []
  longer + name.parts().flat_map(part => @by_key.get(part) else [])
}

pub fn Names.alike(self, name: Label) -> List<Size> { @exact(name) + @abbreviated(name) }

// Each group that shares one label.
pub fn Names.duplicates(self) -> List<List<Size>> { @by_key.values().filter(ids => ids.size > 1) }
