// On a grid of 5 m, many places are exactly 10 m from a boundary, and many are too close to one.
type Spot = Int where 0 <= it <= 24

type Step =
  | detect(first: Spot, spacing: Spot)
  | split(Spot)
  | merge(boundary: Spot)
  | move(boundary: Spot, to: Spot)
  | take_back(Spot)

fn stands_from(fixes: [StandFix], detected: [Meter]) -> List<Group> {
  stands.divide(stand_fixes.apply(fixes, detected), [])
}

fn starts_of(all: [Group]) -> List<Int> { all.map(stand => Int(stand.span.start)) }

test "whatever she did before, a correction changes just the boundary that she meant" (
  steps: List<Step>,
) {
  var fixes = List<StandFix>(), detected: List<Meter> = [40, 80]
  for step in steps {
    all = stands_from(fixes, detected)
    var model = starts_of(all)
    match step {
      :detect(first, spacing) => {
        detected = List.filled_by(4, i => 20 + first + i * (20 + spacing))
      }
      :split(spot) => {
        index = model.count(start => start <= spot * 5) - 1
        at = split_place(all, index, spot * 5) else continue
        fixes.push(:split(at))
        model.insert(index + 1, at)
      }
      :merge(boundary) => {
        if not (0 < boundary < all.size) { continue }
        fixes.push(merge(all, boundary))
        model.remove(boundary)
      }
      :move(boundary, spot) => {
        if not (0 < boundary < all.size) { continue }
        fixes.push(move(all, boundary, spot * 5) else continue)
        model[boundary] = spot * 5
      }
      :take_back(index) => if index < fixes.size { fixes.remove(index) }
    }

    after = stands_from(fixes, detected)
    expect after.all(stand => stand.span.meters() >= 10)
    if step is :split(_) | :merge(_) | :move(..) { expect starts_of(after) == model }
  }
}

test "a boundary can go to 10 m from either neighbor, and no closer" {
  all = stands_from([], [100, 200, 300])
  expect [-5, 109, 110, 200, 290, 291, 9999].map(to => move(all, 2, to))
    == [none, none, some(:move(200, 110)), none, some(:move(200, 290)), none, none]
}

test "a stand of 20 m can be split in the middle, and one of 19 m not at all" {
  all = stands_from([], [20, 39])
  expect split_place(all, 0, 0) == 10 and split_place(all, 1, 30) is none
  expect split_place(all, 2, 2400) == 2390
}
