// Dresses one more person from a rack, by moving its holders to other garments if need be.
import ./layering { Choice }
import ./offering { cheapest_of_all, waste }
import ./rack { Demand, Rack }

// A quick test, which is false only if `dress` would be.
pub fn may_dress(rack: Rack, person: Size) -> Bool {
  Search {}.best_choice(rack, person) is not none
}

// Returns false if it finds nothing to keep the person warm. Everyone who was dressed still is.
pub fn dress(edit rack: Rack, person: Size) -> Bool {
  var search = Search {}
  if search.find_choice(edit rack, person) { return true }
  for lot in search.tried_lots { rack.mark_stuck(lot) }
  false
}

// Counts on more gifts for the person, until they can be dressed.
pub fn dress_with_gifts(edit rack: Rack, person: Size) {
  while not dress(edit rack, person) { rack.add_gift(person) }
}

// One attempt to dress a person.
type Search {
  tried_lots: Set<Size> = Set(),
  tried_people: Set<Size> = Set(),
  undo: List<(Size, Choice?)> = [],
}

// This is more than any two spare garments cost, so nobody is moved unless they have to be.
const cost_of_moving = 1 << 40

fn Search.best_choice(self, rack: Rack, person: Size) -> Choice? {
  cheapest_of_all(rack, person, (need, lot) => {
    if lot.spare() > 0 { return waste(need, lot.label.garment) }
    if lot.is_stuck or @tried_lots.has(lot.position) { return none }
    cost_of_moving + waste(need, lot.label.garment)
  })
}

fn Search.try_choice(edit self, edit rack: Rack, person: Size, choice: Choice?) {
  @undo.push((person, rack.choice(person)))
  rack.set_choice(person, choice)
}

fn Search.undo_to(edit self, edit rack: Rack, mark: Size) {
  for (person, choice) in reverse @undo.split_off(mark) { rack.set_choice(person, choice) }
}

// This is a matching's search for an augmenting path, except that a choice of two layers makes it
// branch. Each lot is tried once, which keeps it quick but can miss a way.
fn Search.find_choice(edit self, edit rack: Rack, person: Size) -> Bool {
  @tried_people.add(person)
  mark = @undo.size
  loop {
    @try_choice(edit rack, person, none)
    choice = @best_choice(rack, person) else break
    @try_choice(edit rack, person, choice)

    // allow(may-not-terminate): each level takes a person who hasn't been tried yet.
    if choice.lots().all(lot => rack.lots[lot].spare() >= 0 or @move_a_holder(edit rack, lot)) {
      return true
    }

    @undo_to(edit rack, mark)
  }

  @undo_to(edit rack, mark)
  false
}

fn Search.move_a_holder(edit self, edit rack: Rack, lot: Size) -> Bool {
  @tried_lots.add(lot)
  var tried = Set<(Demand, List<Size>)>()
  for holder in rack.lots[lot].holders.keys() {
    if @tried_people.has(holder) { continue }
    held = (rack.choice(holder) else panic("a holder has a choice")).lots()
    if tried.add((rack.demands[holder], held)) and @find_choice(edit rack, holder) { return true }
  }

  false
}
