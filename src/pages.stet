// The pages of exports, as a build holds them. One article may have many, under many names.
import ./catalog { Record }

// Different wikis may have pages with the same title. The wiki and the page's id are empty if the
// export lacks them.
pub data PageName { wiki: Text, title: Text, id: Text = "" }

pub fn PageName.has_id(self) -> Bool { @id != "" }

// Revisions that were read in a row under one name.
pub data Page {
  name: PageName,
  revisions: Revisions = Revisions(),
  cutter: Size = 0,  // Which of the builder's cutters made the outlines.
}

pub type Revisions {
  records: catalog.Writer = catalog.Writer(""),
  outlines: List<u8> = [],  // Revision k's is between bounds k and k + 1.
  bounds: List<Int> = [0],
}

pub fn Revisions.new() -> Revisions { Revisions {} }

pub fn Revisions.add(edit self, record: Record, outline: [u8]) {
  @records.add(record)
  @outlines.extend(outline)
  @bounds.push(@outlines.size)
}

// The records don't have their `start` yet.
pub fn Revisions.decoded(self) -> List<Record> {
  take (catalog.decode(@records.bytes) else panic("a Writer made them")).records
}

pub fn Revisions.outline(self, index: Size) -> [u8] {
  @outlines[@bounds[index]..@bounds[index + 1]]
}
