// A plan in progress, with a rack for each part of the body. A person holds garments from every
// rack or from none, so that nothing is tied up in an outfit that can't be finished.
import ./clothing { Part }
import ./dressing
import ./layering { Choice }
import ./offering { cheapest_of_all, waste }
import ./plan { Outfit, Request, Stock }
import ./rack { Rack }
import ./sampling
import ./sorting { Label }

pub data Draft {
  racks: List<Rack>,
  people: Size,
  sample_size: Int,  // How many of a rack's lots a bid looks at.
}

pub fn Draft.new(requests: [Request], stock: Stock) -> Draft {
  lots = sorting.lots(requests, stock)
  Draft {
    racks: Part.all.map(part => Rack(part, requests, lots)),
    people: requests.size,
    sample_size: sampling.size_for(requests.size),
  }
}

// Returns an empty draft for some of the people, with the donations that are spare in this one. It
// keeps the sample size, since a drive's auctions all have to fit in one round's time.
pub fn Draft.spare_for(self, people: [Size]) -> Draft {
  Draft {
    racks: @racks.map(each => each.spare_for(people)),
    people: people.size,
    sample_size: @sample_size,
  }
}

pub fn Draft.gifts(self, person: Size) -> Int { @racks.sum(each => each.gifts(person)) }

pub fn Draft.donations(self, person: Size) -> List<Label> {
  @racks.flat_map(each => each.held_by(person).map(lot => each.lots[lot].label))
}

pub fn Draft.is_dressed(self, person: Size) -> Bool { @racks[0].choice(person) is not none }

pub fn Draft.outfit_count(self) -> Int { @racks[0].dressed_count() }

// Returns a choice from each rack, or none if one of them has nothing.
pub fn Draft.choose(self, from_rack: fn(Rack) -> Choice?) -> List<Choice>? {
  var choices = List<Choice>()
  for each in @racks { choices.push(try from_rack(each)) }
  choices
}

pub fn Draft.give(edit self, person: Size, choices: [Choice]) {
  for at, edit each in @racks { each.set_choice(person, choices[at]) }
}

pub fn Draft.release(edit self, person: Size) {
  for edit each in @racks { each.set_choice(person, none) }
}

// Dresses a person in their own clothes and these donations, if that's enough.
pub fn Draft.dress_from(edit self, person: Size, given: [Label]) {
  choices = @choose(each => cheapest_of_all(each, person, (need, lot) => {
    if given.has(lot.label) { waste(need, lot.label.garment) } else { none }
  }))

  if choices is some(chosen) { @give(person, chosen) }
}

fn Draft.dress(edit self, person: Size) {
  if not @racks.all(each => dressing.may_dress(each, person)) { return }
  for at in 0..@racks.size {
    if not dressing.dress(edit @racks[at], person) { return @release(person) }
  }
}

// Dresses whoever else it can, in order.
pub fn Draft.fill(edit self) {
  for person in 0..@people {
    if not @is_dressed(person) { @dress(person) }
  }
}

// No lot may be oversold.
pub fn Draft.outfits(take self, requests: [Request]) -> List<Outfit> {
  for edit each in @racks { each.hand_out(requests) }

  var outfits = List<Outfit>()
  for person, request in requests {
    if @is_dressed(person) {
      outfits.push(Outfit { request, layers: @racks.filter_map(each => each.layers(person)) })
    }
  }

  outfits
}
