type Index = Size where it < 3
type Step = add(Index, Address) | take_next | put_in_order

test "each bin's letters come out once, in the order that the bins were started" (
  steps: List<Step>,
) {
  var bins = Bins(3), model = List<(Size, List<Address>)>()
  for step in steps {
    match step {
      :add(index, letter) => {
        bins.add(index, letter)
        if model.find_where(bin => bin.0 == index) is some(at) {
          model[at].1.push(letter)
        } else {
          model.push((index, [letter]))
        }
      }
      :take_next => {
        expect bins.take_next() == model.first()
        if not model.is_empty() { model.remove(0) }
      }
      :put_in_order => {
        bins.put_in_order()
        model.sort_by(bin => bin.0)
      }
    }
  }
}
