// Replaces one of a scorebook's innings.
part of scorebook

// Either the book has no innings with that number, or adding would refuse the deliveries.
pub type RefusedReplacement = no_such_innings(Int) | refused(Refused)

RefusedReplacement is Shown {
  fn text(self) -> Text {
    match self {
      :no_such_innings(number) => "the book has no innings {number}"
      :refused(refused) => "{refused}"
    }
  }
}

// Gives an innings these deliveries in place of all that it had. With none, it counts for nobody.
// It takes time in proportion to the whole book, and nothing changes if it's refused.
pub fn Scorebook.replace_innings(edit self, number: Int, deliveries: [Delivery])
    fails RefusedReplacement {
  spec was = old @recorded
  claim terminates
  claim succeeds == (0 <= number < was.size and is_accepted(deliveries))
  claim if succeeds { @recorded == was.with_item_at(number, deliveries) }
  claim if fails refusal {
    identical(self, old self) and match refusal {
      :no_such_innings(asked) => asked == number and not 0 <= number < was.size
      :refused(refused) => 0 <= number < was.size and is_first_fault(deliveries, refused)
    }
  }

  if not 0 <= number < @innings { fail :no_such_innings(number) }

  @rebuild((before, at) => {
    if at == number { copy deliveries } else { before.read_back(at) }
  }) catch refusal {
    fail :refused(refusal.refused)
  }

  prove @recorded.size == was.size and every at, own in was {
    @recorded[at] == if at == number { deliveries } else { own }
  }

  prove is_accepted(@recorded[number])
}
