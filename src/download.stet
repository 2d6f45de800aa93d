// Fetches a whole bundle as it's stored, though there's no digest to check it by.
import ./cold { Listed }
import ./failure { Failure }
import ./survey

// Damage on the way falls somewhere else each time. So a byte is believed once it has arrived this
// many times more often than all its other values together.
const sure_lead: u8 = 4

// The smaller a bundle is, the more often each of its bytes is hit. A large one takes a few.
const max_fetches = 100

// A sound bundle is fetched once. Fails if the fetches of a damaged one never agree.
pub fn fetch_whole(object: Listed, first: Size) -> List<u8> {
  var likeliest = List<u8>(), leads = List<u8>()
  for _ in 0..max_fetches {
    arrived = cold.fetch(object.name, 0, object.size)
    if arrived.size == object.size and survey.is_sound(first, arrived) { return arrived }

    likeliest.grow_to(object.size, 0)
    leads.grow_to(object.size, 0)
    for at, byte in arrived.first_items(object.size) {
      if leads[at] == sure_lead { continue }
      if leads[at] == 0 { likeliest[at] = byte }
      if likeliest[at] == byte { leads[at] += 1 } else { leads[at] -= 1 }
    }

    if leads.all(lead => lead == sure_lead) or survey.is_sound(first, likeliest) {
      return likeliest
    }
  }

  fail Failure.unverified(first)
}
