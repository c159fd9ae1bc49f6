// Replaces innings in made-up books, and compares them with ones that were right from the start.
import random
import scorecard { Delivery, Scorebook }

import ./helpers { archive_of, crowded_innings, expect_holds }
import ./replay

// Rule 6.
test "a book whose innings are replaced is as if it had been recorded that way" (seed: u32) {
  var rng = random.new(seed), book = Scorebook.new(), recorded = List<List<Delivery>>()
  for _ in 0..5 {
    added = crowded_innings(edit rng)
    expect book.add_innings(added) == recorded.size
    recorded.push(added)
    (earlier, was) = (book.archive(), copy recorded)

    for _ in 0..3 {
      number = rng.below(recorded.size + 2) - 1

      // Two innings run together often have a batter who's already out.
      var deliveries = crowded_innings(edit rng)
      if rng.chance(0.3) { deliveries.extend(crowded_innings(edit rng)) }
      if recorded.get(number) is none {
        expect book.replace_innings(number, deliveries) fails :no_such_innings(number)
      } else if replay.refusal(deliveries) is some(refused) {
        expect book.replace_innings(number, deliveries) fails :refused(refused)
      } else {
        book.replace_innings(number, deliveries)
        recorded[number] = deliveries
      }

      (archive, wanted) = (book.archive(), archive_of(recorded))
      expect_holds(archive, recorded)
      expect archive.save() == wanted.save() and archive.byte_size() == wanted.byte_size()
    }

    expect_holds(earlier, was)
    if rng.chance(0.5) { book = Scorebook.open(book.archive().save()) }
  }
}
