// The stepper's claims take their limits and orders from the tables in gaits.stet, so they'd stay
// true after a slip there. These are written out from README.md.
import ./reading { foot_groups }

test "each gait starts and ends at the promised speeds" {
  expect Gait.all.map(it => (it.starts_at, it.keeps_to))
    == [(0, 0), (20, 10), (240, 190), (580, 460)]
}

table initials(foot: Foot) -> Str {
  :left       => "L"
  :right      => "R"
  :left_fore  => "LF"
  :right_fore => "RF"
  :left_hind  => "LB"
  :right_hind => "RB"
}

fn orders(animal: Animal) -> List<Text> {
  Gait.all.map(
    gait => foot_groups(animal, gait).map(feet => feet.map(initials).join("+")).join(" ")
  )
}

test "every animal's feet land in the promised order, in every gait" {
  expect orders(:person) == ["L R", "L R", "L R", "L R"]
  expect orders(:dog) == ["LB LF RB RF", "LB LF RB RF", "LB+RF RB+LF", "LB RB RF LF"]
  expect orders(:horse) == ["LB LF RB RF", "LB LF RB RF", "LB+RF RB+LF", "LB RB LF RF"]
  expect orders(:hare) == ["LF RF LB+RB", "LF RF LB+RB", "LF RF LB RB", "LF RF LB RB"]
}
