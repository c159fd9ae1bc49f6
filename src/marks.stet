// Marks on a few of each innings' deliveries. A mark is an offset into its own innings, so it takes
// about nine bits however large the archive is, and a search only covers that innings' marks.
import ./packed { Packed }
import ./search

// Innings n has the marks from `row_starts[n]` up to `row_starts[n + 1]`, in rising order.
pub type Marks { row_starts: Packed, offsets: Packed }

pub type Draft { row_starts: List<Size> = [0], offsets: List<Size> = [] }

pub fn Draft.new() -> Draft { Draft {} }

// The offset has to be past the innings' earlier marks.
pub fn Draft.mark(edit self, offset: Size) { @offsets.push(offset) }

pub fn Draft.end_innings(edit self) { @row_starts.push(@offsets.size) }

pub fn Draft.finish(self) -> Marks {
  Marks { row_starts: Packed.of(@row_starts), offsets: Packed.of(@offsets) }
}

// One innings' marks. `first` is how many marks the earlier innings have.
pub type Row { offsets: read Packed, pub readonly first: Size, pub readonly size: Size }

pub fn Marks.row(self, innings: Size) -> Row {
  first = @row_starts.get(innings)
  Row { offsets: @offsets, first, size: @row_starts.get(innings + 1) - first }
}

pub fn Row.offset(self, index: Size) -> Size {
  require index < @size

  @offsets.get(@first + index)
}

pub fn Row.count_before(self, offset: Size) -> Size {
  search.first_passing(0, @size, index => @offset(index) >= offset)
}

// The offset that has no mark, and has `count` others without one before it.
pub fn Row.unmarked_after(self, count: Int) -> Int {
  count + search.first_passing(0, @size, index => @offset(index) - index > count)
}

pub fn Marks.byte_size(self) -> Int { @row_starts.byte_size() + @offsets.byte_size() }
