// Compares two books, for the scripts that correct one. With no main, it is not run by itself.
import scorecard { Scorebook }

// Panics unless a book that was corrected is the one that should have been kept.
pub fn check_same(book: Scorebook, proper: Scorebook) {
  (archive, wanted) = (book.archive(), proper.archive())
  if archive.save() != wanted.save() { panic("the deliveries are wrong") }
  if archive.byte_size() != wanted.byte_size() { panic("the archive's size is wrong") }
  (careers, wanted_careers) = (archive.careers(), wanted.careers())
  (all, wanted_all) = (careers.whole_archive(), wanted_careers.whole_archive())
  if all.batting_table(0) != wanted_all.batting_table(0) { panic("the batting table is wrong") }
  if all.bowling_table(0) != wanted_all.bowling_table(0) { panic("the bowling table is wrong") }
}
