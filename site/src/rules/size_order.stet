// The order in which a course's dishes list their sizes.

// Each heading has those that some dish lists right after it.
pub type SizeOrder { followers: Map<Text, Set<Text>> }

// `listings` has each dish's headings.
pub fn SizeOrder.new(listings: [List<Text>]) -> SizeOrder {
  var followers = Map<Text, Set<Text>>()
  for listing in listings {
    for at in 1..listing.size {
      followers.get_or_insert(listing[at - 1], Set()).add(listing[at])
    }
  }

  SizeOrder { followers }
}

// Each place goes to the earliest heading that no other has to come before. If no order suits
// every dish, the headings stay as they were.
pub fn SizeOrder.arrange(self, headings: [Text]) -> List<Text> {
  claim is_permutation(result, headings)

  later = Map.of(headings, heading => (heading, @all_after(heading)))
  var left: List<Text> = headings, arranged = List<Text>()
  while not left.is_empty() {
    invariant is_permutation(arranged + left, headings)

    at = left.find_where(
      heading => left.all(other => other == heading or not later[other].has(heading))
    ) else return headings
    arranged.push(left.remove(at))
  }

  arranged
}

// If one dish lists Cup before Mug, and another Mug before Bowl, then Bowl is after Cup.
fn SizeOrder.all_after(self, first: Str) -> Set<Text> {
  var found = Set<Text>(), waiting: List<Text> = [first]
  while waiting.pop() is some(heading) {
    for next in @followers.get(heading) else continue {
      if found.add(next) { waiting.push(next) }
    }
  }

  found
}
